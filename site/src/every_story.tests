// Shows the reader in reader.tests far more stories than a page test has time for, as plain text.
import ./reader { opinion_of, second_names_in }
import ./rules/cast { Cast }
import ./rules/composer { Focus }
import ./rules/contrast { contrast }
import ./rules/grammar { Puzzle }
import ./rules/places { Place }
import ./rules/reading { Reading }
import ./rules/samples { gaps_of }
import ./rules/scenes { scene }
import ./rules/words { Phrase }

fn lines_of(puzzle: Puzzle) -> List<Text> {
  (puzzle.opening + [puzzle.gap.filled(:the)]).map(line => line.text())
}

pub fn readers_objections(puzzle: Puzzle) -> List<Text> {
  (lines, phrase) = (lines_of(puzzle), puzzle.gap.phrase)
  var found = second_names_in(lines).map(name => "{name} has two names")
  answers = opinion_of(lines, phrase.text(), phrase.word()).answers
  if answers != puzzle.answers().map(answer => "{answer.name}") {
    found.push("{phrase.text()} should take {answers.join(" or ")}")
  }

  found
}

// The lines are there to be read if it fails.
pub fn expect_reader_agrees(puzzle: Puzzle) {
  lines = lines_of(puzzle)
  expect (lines, readers_objections(puzzle)) == (lines, [])
}

test "the reader accepts the same articles as the page, for every thing in every scene" {
  place = each(Place.all)
  var seen = Set<Phrase>()
  for seed in 0..400 {
    focus = Focus.all[seed % Focus.all.size]
    for puzzle in gaps_of(Reading(place, Cast { hero: :taras, friend: :grace }, focus, seed)) {
      seen.add(puzzle.gap.phrase)
      pair = contrast(puzzle)
      for shown in [puzzle, pair.told, pair.retold] { expect_reader_agrees(shown) }
    }
  }

  here = scene(place)
  expect here.all_plots().all(plot => plot.things.all(thing => seen.has(thing)))
  expect (here.unique + here.usual).all(fixture => seen.has(Phrase { noun: fixture.noun }))
}
