// Marks an answer, and after a miss finds out what the pupil misjudged.
import json { Json }
import ./grammar { Puzzle }
import ./story { Article, a_or_an }

// `wrong_sound` is "a" for "an" or the reverse, in a gap where one of the two does belong.
pub type Verdict = right | wrong_sound | miss
pub Verdict is Json

pub fn verdict(puzzle: Puzzle, choice: Article) -> Verdict {
  claim (result == :right) == puzzle.accepts(choice)
  claim (result == :wrong_sound)
    == (choice == :a and puzzle.accepts(:an) or choice == :an and puzzle.accepts(:a))

  if puzzle.accepts(choice) { return :right }
  if puzzle.reason().allows(choice) { :wrong_sound } else { :miss }
}

// What's written in the gap once she has chosen. It's her own word whenever that's accepted.
pub fn correction(puzzle: Puzzle, choice: Article) -> Article {
  claim puzzle.accepts(result)
  claim if puzzle.accepts(choice) { result == choice }

  match verdict(puzzle, choice) {
    :right => choice
    :wrong_sound => a_or_an(puzzle.gap.phrase)
    :miss => answer_after_miss(puzzle)
  }
}

// Of two natural articles, this is the one that the different opening makes wrong. For something
// usual in the place, that opening mentions it first, and so leaves only "the".
fn answer_after_miss(puzzle: Puzzle) -> Article {
  match puzzle.reason() {
    :usual_thing => a_or_an(puzzle.gap.phrase)
    // "Spills salt" is right after a mention too, so there the opening drops the place instead.
    :usual_stuff | :usual_plural if not puzzle.gap.takes_part => :nothing
    else => puzzle.best_answer()
  }
}

// Whether the choice treats one thing as stuff or a plural, or the reverse. Leaving out "the"
// before "sun" doesn't count, since "Can you count suns?" would be a trick question.
fn mistakes_the_noun(puzzle: Puzzle, choice: Article) -> Bool {
  kind = puzzle.kind()
  match choice {
    :a | :an => not kind.can_be_counted()
    :nothing => kind is :countable | :unique and puzzle.standing() != :only_one
    :the => false
  }
}

// Whether the choice treats something known as new, or something new as known.
fn mistakes_the_situation(puzzle: Puzzle, choice: Article) -> Bool {
  match puzzle.standing() {
    // "Spills rice" may treat it as new, so all that's wrong with "a rice" is the counting.
    :mentioned if puzzle.gap.takes_part and not puzzle.kind().can_be_counted() => false
    :mentioned | :only_one => choice != :the
    :new | :one_of_several => choice == :the
    :usual => false
  }
}

// Each is answered by yes or no. The first two are about the noun, and the rest about the
// situation.
pub type Question = can_you_count_it | is_it_plural | was_it_mentioned | is_there_only_one

pub fn question(puzzle: Puzzle, choice: Article) -> Question {
  if mistakes_the_noun(puzzle, choice) {
    // After "some apples", it's likelier that she took "apple" for a plural than for stuff.
    is_about_number =
      puzzle.kind() == :plural or choice == :nothing and puzzle.standing() == :one_of_several
    return if is_about_number { :is_it_plural } else { :can_you_count_it }
  }

  if puzzle.standing() is :only_one | :one_of_several {
    :is_there_only_one
  } else {
    :was_it_mentioned
  }
}

pub fn Question.true_reply(self, puzzle: Puzzle) -> Bool {
  match self {
    :can_you_count_it => puzzle.noun().kind.can_be_counted()
    :is_it_plural => puzzle.gap.phrase.is_plural()
    :was_it_mentioned => puzzle.opening.any(line => line.tells_about(puzzle.gap.phrase))
    :is_there_only_one => puzzle.standing() == :only_one
  }
}

// With a `slip`, she judged both rightly and still picked the wrong word.
pub type Cause = noun | situation | slip
pub Cause is Json

// A wrong reply shows the cause. A right one clears what was asked about, which leaves the
// situation if her choice was at odds with that too.
pub fn diagnose(puzzle: Puzzle, choice: Article, reply: Bool) -> Cause {
  asked = question(puzzle, choice)
  is_about_noun = asked is :can_you_count_it | :is_it_plural
  if reply != asked.true_reply(puzzle) {
    return if is_about_noun { :noun } else { :situation }
  }

  if is_about_noun and mistakes_the_situation(puzzle, choice) { :situation } else { :slip }
}

pub proof fn the_question_is_fair(puzzle: Puzzle, choice: Article, reply: Bool) {
  require verdict(puzzle, choice) == :miss

  spec asked = question(puzzle, choice)
  spec cause = diagnose(puzzle, choice, reply)

  // The question is never idle: her reply always decides what she's told.
  claim cause != diagnose(puzzle, choice, not reply)

  // She's never blamed for something that her choice got right.
  claim if cause == :noun { mistakes_the_noun(puzzle, choice) }
  claim if cause == :situation { mistakes_the_situation(puzzle, choice) }

  // Nor for what she has just shown that she knows.
  claim if reply == asked.true_reply(puzzle) {
    cause != if asked is :can_you_count_it | :is_it_plural { Cause.noun } else { Cause.situation }
  }

  // Nobody is asked whether cake can be counted, to which both replies are true.
  claim if asked == :can_you_count_it { puzzle.noun().kind != :either }

  // Nor whether apples can, which would lead her straight to "an apples".
  claim if asked == :can_you_count_it { puzzle.kind() != :plural }
}

// If she turns out to know the noun, then the situation is blamed just when mending what her choice
// said about the noun would still have left it wrong.
pub proof fn the_situation_is_blamed_only_if_it_mattered(puzzle: Puzzle, choice: Article) {
  require verdict(puzzle, choice) == :miss
  require question(puzzle, choice) is :can_you_count_it | :is_it_plural

  spec mended = if choice == :nothing { a_or_an(puzzle.gap.phrase) } else { Article.nothing }
  spec right_reply = question(puzzle, choice).true_reply(puzzle)

  claim (diagnose(puzzle, choice, right_reply) == :situation) == not puzzle.accepts(mended)

  // So it's true when she's then told that it was in the story before.
  claim if diagnose(puzzle, choice, right_reply) == :situation {
    puzzle.standing() == :mentioned and Question.was_it_mentioned.true_reply(puzzle)
  }
}

// Which question a miss brings and what each reply shows, in terms of the word list and the lines.
pub proof fn the_question_finds_the_cause(puzzle: Puzzle, choice: Article, reply: Bool) {
  require verdict(puzzle, choice) == :miss

  spec noun = puzzle.gap.phrase.noun
  spec found = puzzle.standing()
  spec asked = question(puzzle, choice)
  spec is_plural = puzzle.gap.phrase.in_plural or noun.kind == :plural
  spec counts_stuff = choice is :a | :an and noun.kind == :uncountable
  spec bares_a_thing =
    choice == :nothing and noun.kind is :countable | :unique and found != :only_one
  spec is_about_noun = asked is :can_you_count_it | :is_it_plural
  spec is_known = found is :mentioned | :only_one

  claim asked
    == if is_plural {
      if choice is :a | :an { Question.is_it_plural } else { Question.was_it_mentioned }
    } else if choice == :nothing and found == :one_of_several {
      Question.is_it_plural
    } else if counts_stuff or bares_a_thing {
      Question.can_you_count_it
    } else if found is :only_one | :one_of_several {
      Question.is_there_only_one
    } else {
      Question.was_it_mentioned
    }

  // The page's own reply is the true one, and it's the reverse of what her choice supposed.
  claim asked.true_reply(puzzle) == match asked {
    :can_you_count_it => choice == :nothing
    :is_it_plural => choice is :a | :an
    :was_it_mentioned | :is_there_only_one => choice != :the
  }

  claim if asked == :can_you_count_it { asked.true_reply(puzzle) == (noun.kind != :uncountable) }
  claim if asked == :is_it_plural { asked.true_reply(puzzle) == is_plural }
  claim if not is_about_noun { asked.true_reply(puzzle) == is_known }

  claim diagnose(puzzle, choice, reply)
    == if reply != asked.true_reply(puzzle) {
      if is_about_noun { Cause.noun } else { Cause.situation }
    } else if is_about_noun and is_known and not puzzle.accepts(:nothing) {
      Cause.situation
    } else {
      Cause.slip
    }

  // A right reply about the plural means the situation just where only "the" would do.
  claim if asked == :is_it_plural and reply == is_plural {
    (diagnose(puzzle, choice, reply) == :situation)
      == every article: Article { puzzle.accepts(article) == (article == :the) }
  }
}

// "An apples" is a plain miss, which never brings the tip about sounds, and is never written in.
pub proof fn a_plural_never_gets_a_or_an(puzzle: Puzzle, choice: Article) {
  require puzzle.gap.phrase.in_plural or puzzle.gap.phrase.noun.kind == :plural

  claim if choice is :a | :an { verdict(puzzle, choice) == :miss }
  claim verdict(puzzle, choice) != :wrong_sound
  claim correction(puzzle, choice) is :the | :nothing
}
