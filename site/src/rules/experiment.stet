// One sentence that a pupil can try after any of several openings, with no marks at stake.
import ./grammar { Puzzle }
import ./story { Frame, Gap, Line, Topic }
import ./words { Noun, Phrase }

pub const words_to_try: List<Phrase> = [
  Phrase { noun: :apple },
  Phrase { noun: :apple, in_plural: true },
  Phrase { noun: :uniform },
  Phrase { noun: :clock },
  Phrase { noun: :window },
  Phrase { noun: :window, in_plural: true },
  Phrase { noun: :scissors },
  Phrase { noun: :sun },
  Phrase { noun: :money },
  Phrase { noun: :milk },
  Phrase { noun: :cake },
]

pub type Start = street | kitchen | one | another | three | several

// There can't be three of something that isn't counted, or one of something that's always plural.
pub fn starts_for(word: Phrase) -> List<Start> {
  Start.all.filter(start => match start {
    :street | :kitchen | :another => true
    :one => word.noun.kind != :plural
    :three => word.noun.kind.can_be_counted()
    :several => word.is_plural() or word.noun == :apple
  })
}

fn frame(words: Str) -> Frame { Frame { before: "{words} ", after: "." } }

fn lead_in(noun: Noun) -> Frame {
  frame(if noun.kind == :unique { "Olia is on a planet with" } else { "Olia sees" })
}

pub fn Start.line(self, noun: Noun) -> Line {
  (words, topic): (Frame, Topic) = match self {
    :street => (frame("Olia is in the"), :place(:street))
    :kitchen => (frame("Olia is in the"), :place(:kitchen))
    :one => (lead_in(noun), :one(Phrase { noun }))
    :another => (frame("Olia sees"), :one(Phrase { noun: :dog }))
    :three => (lead_in(noun), :three(noun))
    :several => (lead_in(noun), :one(Phrase { noun, in_plural: true }))
  }

  Line { frame: words, topic }
}

pub fn experiment(word: Phrase, start: Start) -> Puzzle {
  gap = Gap { frame: frame("Olia takes a photo of"), phrase: word, lead_in: lead_in(word.noun) }
  Puzzle { opening: [start.line(word.noun)], gap }
}
