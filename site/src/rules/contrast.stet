// Rewrites a story's opening so that the same sentence needs a different article.
import json { Json }
import ./grammar { Puzzle, standing }
import ./marking { correction, verdict }
import ./places { Place, usually_has }
import ./story { Article, Frame, Gap, Line, a_or_an }
import ./words { Kind, Noun, Phrase }

fn answers_differ(first: Puzzle, second: Puzzle) -> Bool {
  first.accepts(:the) != second.accepts(:the)
    or first.accepts(:nothing) != second.accepts(:nothing)
    or first.accepts(:a) != second.accepts(:a)
    or first.accepts(:an) != second.accepts(:an)
}

// Whether every miss on one side leads to different articles being written in the two.
fn a_miss_shows_a_change(missed: Puzzle, other: Puzzle) -> Bool {
  Article.all.all(choice => {
    verdict(missed, choice) != :miss or correction(missed, choice) != correction(other, choice)
  })
}

// One sentence after two openings. In a revisit, she can miss either side.
pub type Contrast { pub readonly told: Puzzle, pub readonly retold: Puzzle }
  claim @told.gap == @retold.gap
  claim answers_differ(@told, @retold)
  claim a_miss_shows_a_change(@told, @retold) and a_miss_shows_a_change(@retold, @told)

pub Contrast is Json

pub fn Contrast.reversed(self) -> Contrast { Contrast { told: @retold, retold: @told } }

// The same contrast in other words: each side is about the same phrase, for the same reason.
pub fn Contrast.reworded(self, take told: Puzzle, take retold: Puzzle) -> Contrast {
  proved require told.gap == retold.gap
  proved require told.gap.phrase == @told.gap.phrase and told.gap.takes_part == @told.gap.takes_part
  proved require told.standing() == @told.standing() and retold.standing() == @retold.standing()

  Contrast { told, retold }
}

// Whether she'd see the same two sides, in either order. A gap also carries a stand-in, which may
// never be shown.
pub fn Contrast.reads_like(self, other: Contrast) -> Bool {
  @told.gap.phrase == other.told.gap.phrase
    and @told.gap.frame == other.told.gap.frame
    and (@told.opening == other.told.opening and @retold.opening == other.retold.opening
      or @told.opening == other.retold.opening and @retold.opening == other.told.opening)
}

pub proof fn a_pair_is_the_same_from_either_side(pair: Contrast, other: Contrast) {
  claim pair.reads_like(pair.reversed())
  claim pair.reads_like(other) == pair.reads_like(other.reversed())
}

pub proof fn apples_are_not_an_apple(pair: Contrast, other: Contrast) {
  require pair.told.gap.phrase.is_plural() and not other.told.gap.phrase.is_plural()

  claim not pair.reads_like(other) and not other.reads_like(pair)
}

// Leaves out the lines that have no bearing on the gap.
fn excerpt(puzzle: Puzzle) -> Puzzle {
  claim result.gap == puzzle.gap and result.standing() == puzzle.standing()

  opening = puzzle.opening.filter(line => line.is_setting() or line.mentions(puzzle.noun()))
  Puzzle { opening, gap: puzzle.gap }
}

fn with_thing_known(setting: [Line], gap: Gap) -> Puzzle {
  Puzzle { opening: setting + [Line { frame: gap.lead_in, topic: :one(gap.phrase) }], gap }
}

const unrelated_line = Line {
  frame: Frame { before: "There is ", after: " in a tree." },
  topic: :one(Phrase { noun: :owl }),
}

// To make something usual new, the line about the place has to go. If it has no stand-in either,
// its opening would be empty, and gets a line that has nothing to do with it. That happens to
// rubbish, since whatever else is dropped or picked up could be the rubbish.
pub fn or_unrelated_line(take opening: List<Line>, noun: Noun) -> List<Line> {
  is_usual_somewhere = Place.all.any(place => usually_has(place, noun))
  if opening.is_empty() and is_usual_somewhere { [unrelated_line] } else { opening }
}

// Something else is brought in instead, to show that being the second sentence isn't what matters.
fn with_thing_unknown(setting: [Line], gap: Gap) -> Puzzle {
  noun = gap.phrase.noun
  from_setting = standing(setting, gap.phrase)
  if from_setting == :only_one {
    return Puzzle { opening: [Line { frame: gap.lead_in, topic: :three(noun) }], gap }
  }

  var opening: List<Line> = if from_setting == :new { setting } else { [] }
  if gap.stand_in is some(other) and not other.noun.could_be(noun) {
    opening.push(Line { frame: gap.lead_in, topic: :one(other) })
  }

  Puzzle { opening: or_unrelated_line(opening, noun), gap }
}

pub fn contrast(puzzle: Puzzle) -> Contrast {
  claim result.told.gap == puzzle.gap and result.told.standing() == puzzle.standing()

  // A wrong choice becomes the right one, unless no story could make it fit the noun.
  claim every choice: Article {
    if verdict(puzzle, choice) == :miss and could_ever_fit(puzzle.kind(), choice) {
      result.retold.reason().allows(choice)
    }
  }

  // The article that a miss puts in the story becomes a wrong one. No opening could do that for
  // "spills rice" if the rice is new, so stories keep such verbs for stuff that's been mentioned.
  claim every choice: Article {
    if verdict(puzzle, choice) == :miss and not spills_unmentioned_stuff(puzzle) {
      not result.retold.accepts(correction(puzzle, choice))
    }
  }

  // Neither side brings the thing in by another name, whatever stand-in the gap was saved with.
  claim every line in result.told.opening + result.retold.opening {
    not line.has_other_name_for(puzzle.noun())
  }

  setting = puzzle.opening.filter(line => line.is_setting())
  known = with_thing_known(setting, puzzle.gap)
  is_known_already =
    puzzle.standing() is :mentioned | :only_one or not answers_differ(puzzle, known)
  retold = if is_known_already { with_thing_unknown(setting, puzzle.gap) } else { known }
  Contrast { told: excerpt(puzzle), retold }
}

spec fn spills_unmentioned_stuff(puzzle: Puzzle) -> Bool {
  puzzle.gap.takes_part
    and puzzle.kind() is :uncountable | :either | :plural
    and puzzle.standing() != :mentioned
}

spec fn could_ever_fit(kind: Kind, choice: Article) -> Bool {
  match choice {
    :a | :an => kind is not :uncountable | :plural
    :nothing => kind is :uncountable | :either | :plural
    :the => true
  }
}

// The same noun behind a different first word, which swaps "a" and "an".
pub fn sound_twin(phrase: Phrase) -> Phrase {
  claim result.noun == phrase.noun and a_or_an(result) != a_or_an(phrase)

  bare = Phrase { noun: phrase.noun }
  if a_or_an(bare) != a_or_an(phrase) { return bare }
  Phrase { noun: phrase.noun, adjective: if a_or_an(phrase) == :an { :nice } else { :amazing } }
}
