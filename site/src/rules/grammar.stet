// Works out which articles a gap accepts, from the lines that are shown before it.
import json { Json }
import ./places { Place, has_only_one, usually_has }
import ./story { Article, Gap, Line, a_or_an }
import ./words { Kind, Noun, Phrase }

// What a reader knows about a noun on reaching it.
pub type Standing = new | mentioned | one_of_several | only_one | usual

fn setting(opening: [Line]) -> Place? {
  line = try opening.last_where(line => line.is_setting())
  if line.topic is :place(place) { place } else { none }
}

// The latest mention decides. Without one, it's down to the place and to what everyone knows.
pub fn standing(opening: [Line], phrase: Phrase) -> Standing {
  claim (result is :mentioned | :one_of_several) == opening.any(line => line.tells_about(phrase))

  if opening.last_where(line => line.tells_about(phrase)) is some(line) {
    return if line.topic.is_plural() and not phrase.is_plural() {
      :one_of_several
    } else {
      :mentioned
    }
  }

  if phrase.kind() == :unique { return :only_one }
  place = setting(opening) else return :new
  if has_only_one(place, phrase.noun) and not phrase.is_plural() {
    :only_one
  } else if usually_has(place, phrase.noun) {
    :usual
  } else {
    :new
  }
}

// Why a gap takes what it does. Where a row has two, both are natural and both count.
pub table Reason   | takes_a: Bool | takes_the: Bool | takes_nothing: Bool {
  new_thing        | true          | false           | false
  new_stuff        | false         | false           | true
  portion_or_stuff | true          | false           | true
  mentioned        | false         | true            | false
  some_or_all      | false         | true            | true
  one_of_several   | true          | false           | false
  only_one         | false         | true            | false
  usual_thing      | true          | true            | false
  usual_stuff      | false         | true            | true
  new_plural       | false         | false           | true
  known_plural     | false         | true            | false
  some_of_them     | false         | true            | true
  usual_plural     | false         | true            | true
}

table reason_for(standing: Standing, kind: Kind, takes_part: Bool) -> Reason {
  :mentioned      | :plural                 | true  => :some_of_them
  :mentioned      | :plural                 | false => :known_plural
  :usual          | :plural                 | _     => :usual_plural
  _               | :plural                 | _     => :new_plural
  :only_one       | _                       | _     => :only_one
  :mentioned      | :uncountable or :either | true  => :some_or_all
  :mentioned      | _                       | _     => :mentioned
  :usual          | :uncountable            | _     => :usual_stuff
  :usual          | _                       | _     => :usual_thing
  _               | :uncountable            | _     => :new_stuff
  _               | :either                 | _     => :portion_or_stuff
  :one_of_several | _                       | _     => :one_of_several
  :new            | _                       | _     => :new_thing
}

// Whether the article says the right thing, leaving aside the choice between "a" and "an".
pub fn Reason.allows(self, article: Article) -> Bool {
  match article {
    :a | :an => @takes_a
    :the => @takes_the
    :nothing => @takes_nothing
  }
}

// A gap, with all that the pupil can read before it.
pub data Puzzle { opening: List<Line>, gap: Gap }
pub Puzzle is Json

pub fn Puzzle.noun(self) -> Noun { @gap.phrase.noun }

pub fn Puzzle.kind(self) -> Kind { @gap.phrase.kind() }

pub fn Puzzle.standing(self) -> Standing { standing(@opening, @gap.phrase) }

pub fn Puzzle.reason(self) -> Reason { reason_for(@standing(), @kind(), @gap.takes_part) }

// Whether the latest mention of the noun says that there are three.
pub fn Puzzle.follows_three(self) -> Bool {
  claim if result { @opening.any(line => line.topic == :three(@noun())) }

  @opening.last_where(line => line.mentions(@noun())) is some(line) and line.topic is :three(_)
}

// Whether a line of the opening is one that makes the noun known.
pub fn Puzzle.is_clue(self, line: Line) -> Bool {
  match @standing() {
    :mentioned | :one_of_several => line.tells_about(@gap.phrase)
    :only_one | :usual => line.is_setting() and @kind() != :unique
    :new => false
  }
}

pub fn Puzzle.accepts(self, article: Article) -> Bool {
  @reason().allows(article) and (not article.is_a_or_an() or article == a_or_an(@gap.phrase))
}

pub fn Puzzle.answers(self) -> List<Article> {
  claim every article: Article { result.has(article) == @accepts(article) }

  Article.all.filter(article => @accepts(article))
}

// The likeliest of the accepted answers.
pub fn Puzzle.best_answer(self) -> Article {
  claim @accepts(result)

  // What the story has just counted isn't then spoken of as stuff.
  claim if is_among_several(@opening, @noun()) and @kind() is not :uncountable | :plural {
    result is :a | :an
  }

  reason = @reason()
  is_counted = reason.takes_a and @standing() == :one_of_several
  if reason.takes_the {
    :the
  } else if reason.takes_nothing and not is_counted {
    :nothing
  } else {
    a_or_an(@gap.phrase)
  }
}

// The page never teaches English that's wrong in any story.
pub proof fn accepts_no_bad_english(puzzle: Puzzle) {
  spec kind = puzzle.gap.phrase.noun.kind
  spec sound = match puzzle.gap.phrase.adjective {
    some(adjective) => adjective.sound
    none => puzzle.gap.phrase.noun.sound
  }

  spec in_plural = puzzle.gap.phrase.in_plural

  claim if kind is :uncountable | :plural or in_plural {
    not puzzle.accepts(:a) and not puzzle.accepts(:an)
  }

  claim if kind is :countable | :unique and not in_plural { not puzzle.accepts(:nothing) }
  claim if sound.is_vowel { not puzzle.accepts(:a) } else { not puzzle.accepts(:an) }
}

// The line has "three apples", "some apples" or a filled gap before "apples".
pub spec fn has_in_plural(line: Line, noun: Noun) -> Bool {
  match line.topic {
    :place(_) => false
    :three(counted) => counted == noun
    :one(phrase) | :filled(_, phrase) =>
      phrase.noun == noun and (phrase.in_plural or noun.kind == :plural)
  }
}

// All that a plural accepts, straight from the lines above it. One apple doesn't come into it.
pub proof fn the_lines_decide_a_plural(puzzle: Puzzle) {
  require puzzle.gap.phrase.in_plural or puzzle.gap.phrase.noun.kind == :plural

  spec noun = puzzle.gap.phrase.noun
  spec is_known = puzzle.opening.any(line => has_in_plural(line, noun))
  spec is_usual = any place: Place {
    is_set_in(puzzle.opening, place) and usually_has(place, noun)
  }

  claim (puzzle.standing() == :mentioned) == is_known
  claim puzzle.accepts(:the) == (is_known or is_usual)
  claim puzzle.accepts(:nothing) == (not is_known or puzzle.gap.takes_part)
  claim not puzzle.accepts(:a) and not puzzle.accepts(:an)
}

// The story is wherever its last line about a place has put it.
spec fn is_set_in(opening: [Line], place: Place) -> Bool {
  any i in 0..opening.size {
    opening[i].topic == :place(place)
      and every later in i + 1..opening.size { opening[later].topic is not :place(_) }
  }
}

// A line has the noun in the plural, and no later one has picked one out.
spec fn is_among_several(opening: [Line], noun: Noun) -> Bool {
  any i in 0..opening.size {
    has_in_plural(opening[i], noun)
      and every later in i + 1..opening.size { opening[later].topic.noun() != some(noun) }
  }
}

// What the lines above a gap make of a noun in the singular.
pub proof fn the_lines_decide_the_standing(opening: [Line], phrase: Phrase) {
  require not phrase.in_plural and phrase.noun.kind != :plural

  spec noun = phrase.noun
  spec found = standing(opening, phrase)
  spec is_mentioned = opening.any(line => line.topic.noun() == some(noun))
  spec is_only_one = noun.kind == :unique
    or any place: Place { is_set_in(opening, place) and has_only_one(place, noun) }
  spec is_usual = any place: Place { is_set_in(opening, place) and usually_has(place, noun) }

  claim (found == :one_of_several) == is_among_several(opening, noun)
  claim (found == :mentioned) == (is_mentioned and not is_among_several(opening, noun))
  claim (found == :only_one) == (not is_mentioned and is_only_one)
  claim (found == :usual) == (not is_mentioned and is_usual)
}

// What each standing accepts, and that it accepts nothing else.
pub proof fn the_standing_decides_the_answers(puzzle: Puzzle) {
  spec kind = if puzzle.gap.phrase.in_plural { Kind.plural } else { puzzle.gap.phrase.noun.kind }
  spec is_counted = kind is :countable | :either | :unique
  spec can_be_bare = kind is :uncountable | :either | :plural
  spec accepted =
    (puzzle.accepts(:a) or puzzle.accepts(:an), puzzle.accepts(:the), puzzle.accepts(:nothing))

  claim accepted == match puzzle.standing() {
    :new | :one_of_several => (is_counted, false, can_be_bare)
    :usual => (is_counted, true, can_be_bare)
    :only_one => (false, true, false)
    :mentioned => (false, true, can_be_bare and puzzle.gap.takes_part)
  }
}

// Two articles count in just these three cases, and three never do.
pub proof fn both_natural_articles_count(puzzle: Puzzle) {
  spec kind = puzzle.kind()
  spec found = puzzle.standing()
  spec is_portion = kind == :either and found is :new | :one_of_several
  spec is_part =
    kind is :uncountable | :either | :plural and found == :mentioned and puzzle.gap.takes_part

  claim Article.all.count(article => puzzle.accepts(article))
    == if found == :usual or is_portion or is_part { 2 } else { 1 }
}
