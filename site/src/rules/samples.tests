// Short ways for tests to write lines and puzzles, and to read stories and pairs.
import ./contrast { Contrast }
import ./grammar { Puzzle }
import ./places { Place }
import ./reading { Reading }
import ./story { Article, Frame, Gap, Line }
import ./words { Adjective, Noun, Phrase }

pub fn frame(before: Str) -> Frame { Frame { before: "{before} ", after: "." } }

pub fn in_the(place: Place) -> Line {
  Line { frame: frame("Olia is in the"), topic: :place(place) }
}

pub fn has_one(noun: Noun) -> Line {
  Line { frame: frame("Olia has"), topic: :one(Phrase { noun }) }
}

pub fn has_three(noun: Noun) -> Line { Line { frame: frame("Olia has"), topic: :three(noun) } }

pub fn has_some(noun: Noun) -> Line {
  Line { frame: frame("Olia has"), topic: :one(Phrase { noun, in_plural: true }) }
}

fn gap(words: Str, phrase: Phrase, takes_part: Bool) -> Gap {
  stand_in = Phrase { noun: :hat }
  Gap { frame: frame(words), phrase, takes_part, lead_in: frame("Olia finds"), stand_in }
}

pub fn drops(take opening: List<Line>, noun: Noun, adjective: Adjective? = none) -> Puzzle {
  Puzzle { opening, gap: gap("Olia drops", Phrase { noun, adjective }, false) }
}

pub fn spills(take opening: List<Line>, noun: Noun) -> Puzzle {
  Puzzle { opening, gap: gap("Olia spills", Phrase { noun }, true) }
}

pub fn in_plural(take puzzle: Puzzle) -> Puzzle {
  puzzle.gap.phrase.in_plural = true
  puzzle.gap.stand_in = Phrase { noun: :hat, in_plural: true }
  puzzle
}

// The puzzle as running text, with its gap filled in.
pub fn read_out(puzzle: Puzzle) -> Text {
  (puzzle.opening + [puzzle.gap.filled(puzzle.best_answer())]).map(line => line.text()).join(" ")
}

// All that she can read of a pair, whichever side she missed.
pub fn both_sides(pair: Contrast) -> List<Text> {
  [read_out(pair.told), read_out(pair.retold)].sorted()
}

// Each gap from here to the story's end, with the lines above it, if she gives these answers.
pub fn gaps_with_answers(take reading: Reading, answer: fn(Puzzle) -> Article) -> List<Puzzle> {
  var gaps = [reading.puzzle].list()
  while not reading.to_come.is_empty() {
    reading.move_on(answer(copy reading.puzzle))
    gaps.push(reading.puzzle)
  }

  gaps
}

pub fn gaps_of(reading: Reading) -> List<Puzzle> {
  gaps_with_answers(reading, puzzle => puzzle.best_answer())
}
