// One sentence that a pupil can try after any of several openings, with no marks at stake.
import ./grammar { Puzzle }
import ./story { Frame, Gap, Line, Topic }
import ./words { Noun, Phrase }

pub const nouns_to_try: List<Noun> = [:apple, :uniform, :clock, :window, :sun, :money, :milk, :cake]

pub type Start = street | kitchen | one | another | three

// There can't be three of something that isn't counted.
pub fn starts_for(noun: Noun) -> List<Start> {
  Start.all.filter(start => start != :three or noun.kind.can_be_counted())
}

fn frame(words: Str) -> Frame { Frame { before: "{words} ", after: "." } }

fn lead_in(noun: Noun) -> Frame {
  frame(if noun.kind == :unique { "Olia is on a planet with" } else { "Olia sees" })
}

pub fn Start.line(self, noun: Noun) -> Line {
  (words, topic): (Frame, Topic) = match self {
    :street => (frame("Olia is in the"), :place(:street))
    :kitchen => (frame("Olia is in the"), :place(:kitchen))
    :one => (lead_in(noun), :one(Phrase { noun }))
    :another => (frame("Olia sees"), :one(Phrase { noun: :dog }))
    :three => (lead_in(noun), :three(noun))
  }

  Line { frame: words, topic }
}

pub fn experiment(noun: Noun, start: Start) -> Puzzle {
  gap = Gap {
    frame: frame("Olia takes a photo of"),
    phrase: Phrase { noun },
    lead_in: lead_in(noun),
  }

  Puzzle { opening: [start.line(noun)], gap }
}
