// Shows the reader in reader.tests far more stories than a page test has time for, as plain text.
import ./reader { opinion_of, second_names_in }
import ./rules/cast { Cast }
import ./rules/composer { Focus }
import ./rules/contrast { contrast }
import ./rules/grammar { Puzzle }
import ./rules/places { Place }
import ./rules/reading { Reading }
import ./rules/samples { gaps_of }
import ./rules/scenes { scene }
import ./rules/words { Phrase }

pub fn expect_reader_agrees(puzzle: Puzzle) {
  lines = (puzzle.opening + [puzzle.gap.filled(:the)]).map(line => line.text())
  opinion = opinion_of(lines, puzzle.gap.phrase.text(), puzzle.gap.phrase.word())
  expect (lines, opinion.answers) == (lines, puzzle.answers().map(answer => "{answer.name}"))
  expect (lines, second_names_in(lines)) == (lines, [])
}

test "the reader accepts the same articles as the page, for every thing in every scene" {
  place = each(Place.all)
  var seen = Set<Phrase>()
  for seed in 0..400 {
    focus = Focus.all[seed % Focus.all.size]
    for puzzle in gaps_of(Reading(place, Cast { hero: :taras, friend: :grace }, focus, seed)) {
      seen.add(puzzle.gap.phrase)
      pair = contrast(puzzle)
      for shown in [puzzle, pair.told, pair.retold] { expect_reader_agrees(shown) }
    }
  }

  here = scene(place)
  expect here.all_plots().all(plot => plot.things.all(thing => seen.has(thing)))
  expect (here.unique + here.usual).all(fixture => seen.has(Phrase { noun: fixture.noun }))
}
