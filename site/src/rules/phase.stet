// How far the pupil has got with one gap, and what the gap shows meanwhile.
import json { Json }
import ./grammar { Puzzle }
import ./marking { correction, verdict }
import ./story { Article }

pub type Phase =
  | choosing
  // Her choice was right, or wrong only in its sound.
  | marked(Article)
  // Her choice was a miss, and she has yet to reply to the question about it.
  | questioned(Article)
  | explained(Article, reply: Bool)
  | story_over(last_choice: Article)

pub Phase is Json

// She's questioned after every miss, and after nothing else.
pub fn Phase.fits(self, puzzle: Puzzle) -> Bool {
  match self {
    :choosing | :story_over(_) => true
    :marked(choice) => verdict(puzzle, choice) != :miss
    :questioned(choice) | :explained(choice, _) => verdict(puzzle, choice) == :miss
  }
}

pub fn Phase.choice(self) -> Article? {
  match self {
    :choosing => none
    :marked(choice) | :questioned(choice) | :explained(choice, _) | :story_over(choice) => choice
  }
}

// The answer is kept back during the question, since it would give the reply away.
pub fn Phase.shows_answer(self) -> Bool { self is not :choosing | :questioned(_) }

pub fn Phase.written(self, puzzle: Puzzle) -> Article? {
  claim (result is none) == (self is :choosing | :questioned(_))
  claim if result is some(article) { puzzle.accepts(article) }
  claim if result is not none and @choice() is some(own) and puzzle.accepts(own) { result == own }

  if @shows_answer() { correction(puzzle, try @choice()) } else { none }
}

// Her choice, if it's to be shown crossed out.
pub fn Phase.struck(self, puzzle: Puzzle) -> Article? {
  claim if result is some(article) { @choice() == article and not puzzle.accepts(article) }

  choice = try @choice()
  if puzzle.accepts(choice) or self is :story_over(_) { none } else { choice }
}
