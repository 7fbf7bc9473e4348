// What turns up over many stories, and whether the reader in reader.tests agrees with the answers.
import ./reader { opinion_of, second_names_in }
import ./rules/cast { Cast }
import ./rules/composer { Focus }
import ./rules/contrast { contrast }
import ./rules/drill { Drill }
import ./rules/grammar { Puzzle, Standing }
import ./rules/places { Place }
import ./rules/reading { Reading }
import ./rules/samples { gaps_of }
import ./rules/scenes { scene }
import ./rules/story { Article }
import ./rules/words { Noun, Phrase }

fn lines_of(puzzle: Puzzle) -> List<Text> {
  (puzzle.opening + [puzzle.gap.filled(:the)]).map(line => line.text())
}

pub fn readers_objections(puzzle: Puzzle) -> List<Text> {
  (lines, phrase) = (lines_of(puzzle), puzzle.gap.phrase)
  var found = second_names_in(lines).map(name => "{name} has two names")
  answers = opinion_of(lines, phrase.text(), phrase.word()).answers
  if answers != puzzle.answers().map(answer => "{answer.name}") {
    found.push("{phrase.text()} should take {answers.join(" or ")}")
  }

  found
}

// The lines are there to be read if it fails.
pub fn expect_reader_agrees(puzzle: Puzzle) {
  lines = lines_of(puzzle)
  expect (lines, readers_objections(puzzle)) == (lines, [])
}

// This shows the reader far more stories than a page test has time for, as plain text.
test "the reader accepts the same articles as the page, for every thing in every scene" {
  place = each(Place.all)
  var seen = Set<Phrase>()
  for seed in 0..400 {
    focus = Focus.all[seed % Focus.all.size]
    for puzzle in gaps_of(Reading(place, Cast { hero: :taras, friend: :grace }, focus, seed)) {
      seen.add(puzzle.gap.phrase)
      pair = contrast(puzzle)
      for shown in [puzzle, pair.told, pair.retold] { expect_reader_agrees(shown) }
    }
  }

  here = scene(place)
  expect here.all_plots().all(plot => plot.things.all(thing => seen.has(thing)))
  expect (here.unique + here.usual).all(fixture => seen.has(Phrase { noun: fixture.noun }))
}

// Each gap of the story that she gets, with the lines above it.
fn story_after(take drill: Drill, place: Place, seed: Int) -> List<Puzzle> {
  drill.choose_place(place, seed)
  expect drill.reading.place == place and drill.is_at_a_beginning()
  gaps_of(drill.reading)
}

fn stories_in(place: Place, presses: Int) -> List<List<Puzzle>> {
  List.filled_by(presses, seed => story_after(Drill(), place, seed))
}

fn has(story: [Puzzle], noun: Noun) -> Bool { story.any(puzzle => puzzle.noun() == noun) }

test "no story has both money and a coin, and each still turns up" {
  stories = stories_in(each(Place.street, Place.classroom), 400)
  expect stories.count(story => has(story, :money) and has(story, :coin)) == 0
  expect stories.any(story => has(story, :money)) and stories.any(story => has(story, :coin))
}

fn sentence(puzzle: Puzzle) -> Text { "{puzzle.gap.frame.before}?{puzzle.gap.frame.after}" }

test "mice, elephants and robots aren't drawn or cut out, and are still both new and mentioned" {
  gaps = stories_in(:classroom, 400).flat_map(story => story)
  for making in ["Olia draws ?.", "Olia cuts ? out of paper."] {
    expect gaps.count(puzzle => sentence(puzzle) == making) == 0
  }

  for noun in [Noun.mouse, :elephant, :robot] {
    own = gaps.filter(puzzle => puzzle.noun() == noun)
    expect Set.of(own.map(puzzle => (puzzle.standing(), puzzle.answers())))
      == Set.of([(Standing.new, [Article.nothing].list()), (:mentioned, [:the])])
  }
}

fn uncountables_in(story: [Puzzle]) -> Int {
  Set.of(story.map(puzzle => puzzle.noun()).filter(noun => noun.kind == :uncountable)).size
}

test "after a money, and Yes to whether it can be counted, Lunch has two nouns like rice" {
  var drill = Drill()
  for choice in [Article.an, :the] {
    drill.choose(choice)
    drill.go_on(0)
  }

  expect drill.puzzle().noun() == :money
  drill.choose(:a)
  drill.reply(true)
  stories = List.filled_by(300, seed => story_after(drill, :canteen, seed))
  expect stories.count(story => uncountables_in(story) < 2 or story.size > 10) == 0
}

test "with no practice owed, every story has a noun that never takes a or an" {
  expect stories_in(each(Place.all), 300).count(story => uncountables_in(story) == 0) == 0
}

test "some bedroom stories have new juice, where a and nothing both count" {
  expect stories_in(:bedroom, 300).flat_map(story => story).any(puzzle => {
    puzzle.noun() == :juice and puzzle.standing() == :new and puzzle.answers() == [:a, :nothing]
  })
}
