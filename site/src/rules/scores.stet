// What the pupil has got right so far, with the two skills kept apart.
import json { Json }
import ./grammar { Puzzle }
import ./marking { Cause, verdict }
import ./story { Article }

pub data Tally { right: Int = 0, tried: Int = 0 } where 0 <= right <= tried

fn Tally.with_try(self, is_right: Bool) -> Tally {
  Tally { right: @right + Int(is_right), tried: @tried + 1 }
}

pub data Causes { noun: Int = 0, situation: Int = 0, slip: Int = 0 }

pub fn Causes.count(self, cause: Cause) -> Int {
  match cause {
    :noun => @noun
    :situation => @situation
    :slip => @slip
  }
}

pub fn Causes.add(edit self, cause: Cause) {
  claim every other: Cause {
    @count(other) == (old self).count(other) + Int(other == cause)
  }

  match cause {
    :noun => @noun += 1
    :situation => @situation += 1
    :slip => @slip += 1
  }
}

// `meaning` is choosing among a/an, the and nothing. `sound` is choosing between a and an.
pub data Scores { meaning: Tally = Tally {}, sound: Tally = Tally {} }

pub fn Scores.after(self, puzzle: Puzzle, choice: Article) -> Scores {
  spec chose_a_or_an_rightly = choice is :a | :an and (puzzle.accepts(:a) or puzzle.accepts(:an))
  claim result.meaning.tried == @meaning.tried + 1
  claim result.meaning.right
    == @meaning.right + Int(puzzle.accepts(choice) or chose_a_or_an_rightly)
  claim result.sound.tried == @sound.tried + Int(chose_a_or_an_rightly)
  claim result.sound.right == @sound.right + Int(chose_a_or_an_rightly and puzzle.accepts(choice))

  // One answer never costs her a mark in both skills.
  claim result.meaning.right > @meaning.right or result.sound == @sound

  // No answer at a plural has any bearing on the score for sound.
  claim if puzzle.kind() == :plural { result.sound == @sound }

  marked = verdict(puzzle, choice)
  tests_sound = choice.is_a_or_an() and marked != :miss
  Scores {
    meaning: @meaning.with_try(marked != :miss),
    sound: if tests_sound { @sound.with_try(marked == :right) } else { @sound },
  }
}

pub Tally is Json
pub Causes is Json
pub Scores is Json
