// Marks an answer, and after a miss finds out what the pupil misjudged.
import json { Json }
import ./grammar { Puzzle }
import ./story { Article, a_or_an }

// `wrong_sound` is "a" for "an" or the reverse, in a gap where one of the two does belong.
pub type Verdict = right | wrong_sound | miss
pub Verdict is Json

pub fn verdict(puzzle: Puzzle, choice: Article) -> Verdict {
  claim (result == :right) == puzzle.accepts(choice)
  claim (result == :wrong_sound)
    == (choice == :a and puzzle.accepts(:an) or choice == :an and puzzle.accepts(:a))

  if puzzle.accepts(choice) { return :right }
  if puzzle.reason().allows(choice) { :wrong_sound } else { :miss }
}

// What's written in the gap once she has chosen. It's her own word whenever that's accepted.
pub fn correction(puzzle: Puzzle, choice: Article) -> Article {
  claim puzzle.accepts(result)
  claim if puzzle.accepts(choice) { result == choice }

  match verdict(puzzle, choice) {
    :right => choice
    :wrong_sound => a_or_an(puzzle.gap.phrase)
    :miss => answer_after_miss(puzzle)
  }
}

// Of two natural articles, this is the one that the different opening makes wrong. For something
// usual in the place, that opening mentions it first, and so leaves only "the".
fn answer_after_miss(puzzle: Puzzle) -> Article {
  match puzzle.reason() {
    :usual_thing => a_or_an(puzzle.gap.phrase)
    // "Spills salt" is right after a mention too, so there the opening drops the place instead.
    :usual_stuff | :usual_plural if not puzzle.gap.takes_part => :nothing
    else => puzzle.best_answer()
  }
}

// Whether the choice treats a thing as stuff, or stuff as a thing. Leaving out "the" before "sun"
// doesn't count, since "Can you count suns?" would be a trick question.
fn mistakes_the_noun(puzzle: Puzzle, choice: Article) -> Bool {
  kind = puzzle.noun().kind
  match choice {
    :a | :an => not kind.can_be_counted()
    :nothing => not kind.can_be_stuff() and puzzle.standing() != :only_one
    :the => false
  }
}

// Whether the choice treats something known as new, or something new as known.
fn mistakes_the_situation(puzzle: Puzzle, choice: Article) -> Bool {
  match puzzle.standing() {
    // "Spills rice" may treat it as new, so all that's wrong with "a rice" is the counting.
    :mentioned if puzzle.gap.takes_part and puzzle.noun().kind == :uncountable => false
    :mentioned | :only_one => choice != :the
    :new | :one_of_several => choice == :the
    :usual => false
  }
}

// Each is answered by yes or no. The first is about the noun, and the others about the situation.
pub type Question = can_you_count_it | was_it_mentioned | is_there_only_one

pub fn question(puzzle: Puzzle, choice: Article) -> Question {
  if mistakes_the_noun(puzzle, choice) { return :can_you_count_it }
  if puzzle.standing() is :only_one | :one_of_several {
    :is_there_only_one
  } else {
    :was_it_mentioned
  }
}

pub fn Question.true_reply(self, puzzle: Puzzle) -> Bool {
  match self {
    :can_you_count_it => puzzle.noun().kind.can_be_counted()
    :was_it_mentioned => puzzle.opening.any(line => line.mentions(puzzle.noun()))
    :is_there_only_one => puzzle.standing() == :only_one
  }
}

// With a `slip`, she judged both rightly and still picked the wrong word.
pub type Cause = noun | situation | slip
pub Cause is Json

// A wrong reply shows the cause. A right one clears what was asked about, which leaves the
// situation if her choice was at odds with that too.
pub fn diagnose(puzzle: Puzzle, choice: Article, reply: Bool) -> Cause {
  asked = question(puzzle, choice)
  is_about_noun = asked == :can_you_count_it
  if reply != asked.true_reply(puzzle) {
    return if is_about_noun { :noun } else { :situation }
  }

  if is_about_noun and mistakes_the_situation(puzzle, choice) { :situation } else { :slip }
}

pub proof fn the_question_is_fair(puzzle: Puzzle, choice: Article, reply: Bool) {
  require verdict(puzzle, choice) == :miss

  spec asked = question(puzzle, choice)
  spec cause = diagnose(puzzle, choice, reply)

  // The question is never idle: her reply always decides what she's told.
  claim cause != diagnose(puzzle, choice, not reply)

  // She's never blamed for something that her choice got right.
  claim if cause == :noun { mistakes_the_noun(puzzle, choice) }
  claim if cause == :situation { mistakes_the_situation(puzzle, choice) }

  // Nor for what she has just shown that she knows.
  claim if reply == asked.true_reply(puzzle) {
    cause != if asked == :can_you_count_it { Cause.noun } else { Cause.situation }
  }

  // Nobody is asked whether cake can be counted, to which both replies are true.
  claim if asked == :can_you_count_it { puzzle.noun().kind != :either }
}

// If she turns out to know the noun, then the situation is blamed just when mending what her choice
// said about the noun would still have left it wrong.
pub proof fn the_situation_is_blamed_only_if_it_mattered(puzzle: Puzzle, choice: Article) {
  require verdict(puzzle, choice) == :miss and question(puzzle, choice) == :can_you_count_it

  spec mended = if choice == :nothing { a_or_an(puzzle.gap.phrase) } else { Article.nothing }
  spec right_reply = puzzle.gap.phrase.noun.kind != :uncountable

  claim (diagnose(puzzle, choice, right_reply) == :situation) == not puzzle.accepts(mended)
}

// Which question a miss brings and what each reply shows, in terms of the word list and the lines.
pub proof fn the_question_finds_the_cause(puzzle: Puzzle, choice: Article, reply: Bool) {
  require verdict(puzzle, choice) == :miss

  spec noun = puzzle.gap.phrase.noun
  spec found = puzzle.standing()
  spec asked = question(puzzle, choice)
  spec counts_stuff = choice is :a | :an and noun.kind == :uncountable
  spec bares_a_thing =
    choice == :nothing and noun.kind is :countable | :unique and found != :only_one
  spec is_known = found is :mentioned | :only_one

  claim asked
    == if counts_stuff or bares_a_thing {
      Question.can_you_count_it
    } else if found is :only_one | :one_of_several {
      Question.is_there_only_one
    } else {
      Question.was_it_mentioned
    }

  // The page's own reply is the true one, and it's the reverse of what her choice supposed.
  claim asked.true_reply(puzzle) == match asked {
    :can_you_count_it => choice == :nothing
    :was_it_mentioned | :is_there_only_one => choice != :the
  }

  claim if asked == :can_you_count_it { asked.true_reply(puzzle) == (noun.kind != :uncountable) }
  claim if asked != :can_you_count_it { asked.true_reply(puzzle) == is_known }

  claim diagnose(puzzle, choice, reply)
    == if reply != asked.true_reply(puzzle) {
      if asked == :can_you_count_it { Cause.noun } else { Cause.situation }
    } else if asked == :can_you_count_it and is_known and not puzzle.accepts(:nothing) {
      Cause.situation
    } else {
      Cause.slip
    }
}
