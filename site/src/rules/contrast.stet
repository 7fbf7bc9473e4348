// Rewrites a story's opening so that the same sentence needs a different article.
import json { Json }
import ./grammar { Puzzle, standing }
import ./marking { correction, verdict }
import ./mending
import ./story { Article, Frame, Gap, Line, a_or_an }
import ./words { Kind, Phrase }

fn answers_differ(first: Puzzle, second: Puzzle) -> Bool {
  first.accepts(:the) != second.accepts(:the)
    or first.accepts(:nothing) != second.accepts(:nothing)
    or first.accepts(:a) != second.accepts(:a)
    or first.accepts(:an) != second.accepts(:an)
}

// Whether every miss on one side leads to different articles being written in the two.
fn a_miss_shows_a_change(missed: Puzzle, other: Puzzle) -> Bool {
  Article.all.all(choice => {
    verdict(missed, choice) != :miss or correction(missed, choice) != correction(other, choice)
  })
}

// One sentence after two openings. In a revisit, she can miss either side.
pub type Contrast { pub readonly told: Puzzle, pub readonly retold: Puzzle }
  claim @told.gap == @retold.gap
  claim answers_differ(@told, @retold)
  claim a_miss_shows_a_change(@told, @retold) and a_miss_shows_a_change(@retold, @told)

pub Contrast is Json

pub fn Contrast.reversed(self) -> Contrast { Contrast { told: @retold, retold: @told } }

// The pair that takes this one's place, when it's from an old save.
pub fn Contrast.mended(self) -> Contrast {
  claim result.told.gap.phrase == @told.gap.phrase
  claim result.told.reason() == @told.reason() and result.retold.reason() == @retold.reason()
  claim every line in result.told.opening + result.retold.opening {
    not line.has_other_name_for(@told.noun())
  }

  Contrast { told: mending.mended(@told), retold: mending.mended(@retold) }
}

// Whether she'd see the same two sides, in either order. A gap also carries a stand-in, which may
// never be shown.
pub fn Contrast.reads_like(self, other: Contrast) -> Bool {
  @told.gap.phrase == other.told.gap.phrase
    and @told.gap.frame == other.told.gap.frame
    and (@told.opening == other.told.opening and @retold.opening == other.retold.opening
      or @told.opening == other.retold.opening and @retold.opening == other.told.opening)
}

pub proof fn a_pair_is_the_same_from_either_side(pair: Contrast, other: Contrast) {
  claim pair.reads_like(pair.reversed())
  claim pair.reads_like(other) == pair.reads_like(other.reversed())
}

pub proof fn apples_are_not_an_apple(pair: Contrast, other: Contrast) {
  require pair.told.gap.phrase.is_plural() and not other.told.gap.phrase.is_plural()

  claim not pair.reads_like(other) and not other.reads_like(pair)
}

// Leaves out the lines that have no bearing on the gap.
fn excerpt(puzzle: Puzzle) -> Puzzle {
  claim result.gap == puzzle.gap and result.standing() == puzzle.standing()

  opening = puzzle.opening.filter(line => line.is_setting() or line.mentions(puzzle.noun()))
  Puzzle { opening, gap: puzzle.gap }
}

fn with_thing_known(setting: [Line], gap: Gap) -> Puzzle {
  Puzzle { opening: setting + [Line { frame: gap.lead_in, topic: :one(gap.phrase) }], gap }
}

// The opening when there's no place and no stand-in. Rubbish has neither, since it's usual in the
// playground, and whatever else is dropped or picked up could be the rubbish.
pub const unrelated_line = Line {
  frame: Frame { before: "There is ", after: " in a tree." },
  topic: :one(Phrase { noun: :owl }),
}

// Something else is brought in instead, to show that being the second sentence isn't what matters.
fn with_thing_unknown(setting: [Line], gap: Gap) -> Puzzle {
  noun = gap.phrase.noun
  from_setting = standing(setting, gap.phrase)
  if from_setting == :only_one {
    return Puzzle { opening: [Line { frame: gap.lead_in, topic: :three(noun) }], gap }
  }

  var opening: List<Line> = if from_setting == :new { setting } else { [] }
  if gap.stand_in is some(other) and not other.noun.could_be(noun) {
    opening.push(Line { frame: gap.lead_in, topic: :one(other) })
  } else if from_setting == :usual {
    opening.push(unrelated_line)
  }

  Puzzle { opening, gap }
}

pub fn contrast(puzzle: Puzzle) -> Contrast {
  claim result.told.gap == puzzle.gap and result.told.standing() == puzzle.standing()

  // A wrong choice becomes the right one, unless no story could make it fit the noun.
  claim every choice: Article {
    if verdict(puzzle, choice) == :miss and could_ever_fit(puzzle.kind(), choice) {
      result.retold.reason().allows(choice)
    }
  }

  // The article that a miss puts in the story becomes a wrong one. No opening could do that for
  // "spills rice" if the rice is new, so stories keep such verbs for stuff that's been mentioned.
  claim every choice: Article {
    if verdict(puzzle, choice) == :miss and not spills_unmentioned_stuff(puzzle) {
      not result.retold.accepts(correction(puzzle, choice))
    }
  }

  // Neither side brings the thing in by another name, whatever stand-in the gap was saved with.
  claim every line in result.told.opening + result.retold.opening {
    not line.has_other_name_for(puzzle.noun())
  }

  setting = puzzle.opening.filter(line => line.is_setting())
  known = with_thing_known(setting, puzzle.gap)
  is_known_already =
    puzzle.standing() is :mentioned | :only_one or not answers_differ(puzzle, known)
  retold = if is_known_already { with_thing_unknown(setting, puzzle.gap) } else { known }
  Contrast { told: excerpt(puzzle), retold }
}

spec fn spills_unmentioned_stuff(puzzle: Puzzle) -> Bool {
  puzzle.gap.takes_part
    and puzzle.kind() is :uncountable | :either | :plural
    and puzzle.standing() != :mentioned
}

spec fn could_ever_fit(kind: Kind, choice: Article) -> Bool {
  match choice {
    :a | :an => kind is not :uncountable | :plural
    :nothing => kind is :uncountable | :either | :plural
    :the => true
  }
}

// The same noun behind a different first word, which swaps "a" and "an".
pub fn sound_twin(phrase: Phrase) -> Phrase {
  claim result.noun == phrase.noun and a_or_an(result) != a_or_an(phrase)

  bare = Phrase { noun: phrase.noun }
  if a_or_an(bare) != a_or_an(phrase) { return bare }
  Phrase { noun: phrase.noun, adjective: if a_or_an(phrase) == :an { :nice } else { :amazing } }
}
