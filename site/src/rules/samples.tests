// Short ways to write lines and puzzles, for the rules' tests.
import ./grammar { Puzzle }
import ./places { Place }
import ./story { Frame, Gap, Line }
import ./words { Adjective, Noun, Phrase }

pub fn frame(before: Str) -> Frame { Frame { before: "{before} ", after: "." } }

pub fn in_the(place: Place) -> Line {
  Line { frame: frame("Olia is in the"), topic: :place(place) }
}

pub fn has_one(noun: Noun) -> Line {
  Line { frame: frame("Olia has"), topic: :one(Phrase { noun }) }
}

pub fn has_three(noun: Noun) -> Line { Line { frame: frame("Olia has"), topic: :three(noun) } }

pub fn drops(take opening: List<Line>, noun: Noun, adjective: Adjective? = none) -> Puzzle {
  Puzzle { opening, gap: Gap { frame: frame("Olia drops"), phrase: Phrase { noun, adjective } } }
}

pub fn spills(take opening: List<Line>, noun: Noun) -> Puzzle {
  gap = Gap { frame: frame("Olia spills"), phrase: Phrase { noun }, takes_part: true }
  Puzzle { opening, gap }
}
