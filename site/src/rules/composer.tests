import ./contrast { contrast }
import ./grammar { Puzzle, Reason, Standing }
import ./reading { Reading }
import ./samples { gaps_of, read_out }

const olia_and_emma = Cast { hero: :olia, friend: :emma }

fn puzzles(place: Place, focus: Focus, seed: Int) -> List<Puzzle> {
  gaps_of(Reading(place, olia_and_emma, focus, seed))
}

// The singulars that are marked wrong after "a" and "an", even when they're new.
fn uncounted_nouns(story: [Puzzle]) -> Set<Noun> {
  uncounted = story.filter(puzzle => {
    alone = Puzzle { opening: [], gap: puzzle.gap }
    puzzle.kind() != :plural and alone.answers() == [:nothing]
  })

  Set.of(uncounted.map(puzzle => puzzle.noun()))
}

test "every story has something new, mentioned, unique and uncountable, and a plural" (
  place: Place,
  focus: Focus,
  seed: Int,
) {
  whole = puzzles(place, focus, seed)
  story = whole.filter(puzzle => puzzle.kind() != :plural)

  // The extra practice is one of these five to eight gaps, even when it's a plural.
  without_plural = story.size + Int(focus == :plurals)
  expect 5 <= without_plural <= 8 and without_plural < whole.size <= 10
  expect whole[0].opening[0].topic == :place(place)
  expect story.any(puzzle => puzzle.standing() == :new)
  expect story.any(puzzle => puzzle.standing() == :mentioned)
  expect story.any(puzzle => puzzle.standing() == :only_one)
  expect uncounted_nouns(story).size >= 1
}

// About one in a few hundred has rubbish and a ball, which are both usual there.
test "a playground story has something new, even among things that are usual there" {
  focus = each(Focus.all)
  for seed in 0..1500 {
    expect puzzles(:playground, focus, seed)
      .any(puzzle => puzzle.standing() == :new and puzzle.kind() != :plural)
  }
}

test "every gap's rewrite has an opening, and shares no answer with a gap that has just one" (
  place: Place,
  focus: Focus,
  seed: Int,
) {
  for puzzle in puzzles(place, focus, seed) {
    retold = contrast(puzzle).retold
    expect not retold.opening.is_empty()
    expect not read_out(retold).has('[')
    if puzzle.answers().size == 1 { expect not retold.accepts(puzzle.best_answer()) }
  }
}

test "a verb that may take only some of the stuff comes after a mention of it" (
  place: Place,
  focus: Focus,
  seed: Int,
) {
  for puzzle in puzzles(place, focus, seed) {
    if puzzle.gap.takes_part { expect puzzle.standing() == :mentioned }
  }
}

test "once one of several has been picked out, the story doesn't come back to it" (
  place: Place,
  focus: Focus,
  seed: Int,
) {
  for puzzle in puzzles(place, focus, seed) {
    is_after_several =
      puzzle.opening.any(line => line.mentions(puzzle.noun()) and line.topic.is_plural())
    if is_after_several and puzzle.kind() != :plural { expect puzzle.standing() == :one_of_several }
  }
}

test "a story's focus adds practice in it" (place: Place, seed: Int) {
  expect puzzles(place, :sounds, seed).any(puzzle => {
    puzzle.gap.phrase.has_misleading_spelling() and puzzle.reason() == :new_thing
  })

  expect uncounted_nouns(puzzles(place, :nouns, seed)).size >= 2
  expect puzzles(place, :situations, seed)
      .count(puzzle => puzzle.standing() == :mentioned and puzzle.kind() != :plural)
    >= 2
}

test "every reason comes up within a few days" {
  var seen = Set<Reason>()
  for seed in 0..5 {
    for place in Place.all {
      for puzzle in puzzles(place, :anything, seed) { seen.add(puzzle.reason()) }
    }
  }

  expect seen.size == Reason.all.size
}

test "no rewrite calls a thing new just after bringing it in by another name" {
  (place, wrongly_taught) = each(
    (Place.classroom, "Emma brings an atlas to school. Olia opens a book."),
    (Place.playground, "Olia picks up some cardboard. Emma puts rubbish in a big bag."),
    (Place.bedroom, "Olia makes up a Ukrainian song. Olia records music on her tablet."),
  )
  for seed in 0..300 {
    for puzzle in puzzles(place, :situations, seed) {
      expect not read_out(contrast(puzzle).retold).ends_with(wrongly_taught)
    }
  }
}

fn many_stories(place: Place, focus: Focus) -> List<Puzzle> {
  var found = List<Puzzle>()
  for seed in 0..200 { found.append(puzzles(place, focus, seed)) }
  found
}

test "in every place, a third of the plurals are new and a third known, and some things are picked out" {
  gaps = many_stories(each(Place.all), each(Focus.all))
  plurals = gaps.filter(puzzle => puzzle.kind() == :plural)
  for standing in [Standing.new, Standing.mentioned] {
    expect 3 * plurals.count(puzzle => puzzle.standing() == standing) >= plurals.size
  }

  picked_out = gaps.filter(puzzle => puzzle.standing() == :one_of_several)
  expect picked_out.any(puzzle => puzzle.follows_three())
    and picked_out.any(puzzle => not puzzle.follows_three())
}

test "food in portions turns up new and mentioned, whatever she's practising" {
  focus = each(Focus.all)
  gaps = Place.all.flat_map(place => many_stories(place, focus))
  portions = gaps.filter(puzzle => puzzle.kind() == :either)
  for standing in [Standing.new, Standing.mentioned] {
    seen = Set.of(portions.filter(it => it.standing() == standing).map(it => it.noun()))
    expect not seen.is_empty()
    if focus == :anything {
      expect seen.size == Noun.all.count(noun => noun.kind == :either)
    }
  }
}

test "at least thirty nouns have a plural gap, including those with no -s and no singular" {
  gaps = Place.all.flat_map(place => many_stories(place, :anything))
  words =
    Set.of(gaps.filter(puzzle => puzzle.kind() == :plural).map(puzzle => puzzle.gap.phrase.word()))
  expect words.size >= 30
  for word in ["mice", "geese", "scissors", "trousers"] { expect words.has(word) }
}

test "practice in plurals adds a second plural, and no more stuff" (
  place: Place,
  focus: Focus,
  seed: Int,
) {
  story = puzzles(place, focus, seed)
  plurals = Set.of(story.filter(puzzle => puzzle.kind() == :plural).map(puzzle => puzzle.noun()))
  expect plurals.size == if focus == :plurals { 2 } else { 1 }

  // A fixture may be stuff too, and has no stand-in.
  stuff = story.filter(puzzle => puzzle.kind() == :uncountable and puzzle.gap.stand_in is not none)
  if focus == :plurals { expect Set.of(stuff.map(puzzle => puzzle.noun())).size <= 1 }
}
