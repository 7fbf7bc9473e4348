import random
import ./grammar { Reason }
import ./samples { both_sides, drops, gaps_of }
import ./scores { Tally }
import ./words { Noun }

fn answer_rightly(edit drill: Drill) {
  drill.choose(drill.puzzle().best_answer())
  drill.go_on(1)
}

fn finish_story(edit drill: Drill) {
  while drill.phase is not :story_over(_) { answer_rightly(edit drill) }
}

test "a day goes through the six places, and the next has a new hero" {
  var drill = Drill(), visited = List<Text>()
  for _ in 0..7 {
    finish_story(edit drill)
    visited.push(whereabouts(drill))
    drill.go_on(1)
  }

  expect visited.join(", ")
    == "1 Olia kitchen, 1 Olia street, 1 Olia classroom, 1 Olia canteen, 1 Olia playground, "
      + "1 Olia bedroom, 2 Taras kitchen"
}

test "a miss waits for its question, and is counted once" {
  var drill = Drill()
  drill.choose(:the)
  drill.choose(:a)
  drill.go_on(1)
  expect drill.phase == :questioned(:the)
  expect drill.scores.meaning == Tally { right: 0, tried: 1 }

  drill.reply(true)
  drill.reply(false)
  expect drill.causes == Causes { situation: 1 }
  expect drill.focus == :situations
}

fn miss(edit drill: Drill) {
  puzzle = copy drill.puzzle()
  drill.choose(Article.all.first_where(it => verdict(puzzle, it) == :miss) else panic("no miss"))
  drill.reply(true)
  drill.go_on(1)
}

// Plays a story, missing the gaps at these positions, and gives their pairs.
fn play_story(edit drill: Drill, is_missed: fn(Int) -> Bool) -> List<Contrast> {
  var missed = List<Contrast>()
  while drill.phase is not :story_over(_) {
    if is_missed(drill.reading.verdicts.size) {
      missed.push(drill.contrast())
      miss(edit drill)
    } else {
      answer_rightly(edit drill)
    }
  }

  missed
}

// Plays from the end of a story to the start of the next, and gives the pairs that came back.
fn play_break(edit drill: Drill, passes: Bool = true) -> List<Contrast> {
  var revisited = List<Contrast>()
  drill.go_on(1)
  while drill.revisit is not none {
    if drill.revisit is some(revisit) and drill.is_at_a_beginning() {
      revisited.push(revisit.contrast)
    }

    if passes { answer_rightly(edit drill) } else { miss(edit drill) }
  }

  revisited
}

// In the order that they fell due.
const older = Noun.all[..20].map(noun => contrast(drops([], noun)))

// At the first story, which has eight gaps.
fn with_older_pairs_due() -> Drill {
  var drill = Drill()
  for i, pair in reverse older { drill.deck.miss(pair, i - 100) }
  drill
}

test "a new miss opens the break, and the two that have been due longest fill it" {
  var drill = with_older_pairs_due()
  missed = play_story(edit drill, gap => gap == 0)
  expect play_break(edit drill) == [missed[0], older[0], older[1]]
  expect drill.reading.place == :street and drill.deck.cards.size == 21
}

test "four new misses come back in the order that she missed them, and then one older pair" {
  var drill = with_older_pairs_due()
  missed = play_story(edit drill, gap => gap < 4)
  expect missed.size == 4 and play_break(edit drill) == missed + [older[0]]
}

test "a miss in the last gap comes back as soon as it's due, if she passes what comes first" {
  var drill = with_older_pairs_due()
  missed = play_story(edit drill, gap => gap == 7)
  expect play_break(edit drill) == [older[0], older[1], missed[0]]
}

test "a miss in the last gap opens the break after, if it isn't due by the third older pair" {
  var drill = with_older_pairs_due()
  missed = play_story(edit drill, gap => gap == 7)
  expect play_break(edit drill, passes: false) == older[..3]
  finish_story(edit drill)
  expect play_break(edit drill, passes: false) == [missed[0], older[3], older[4]]

  // It has come back, so missing it there leaves it an older pair.
  finish_story(edit drill)
  expect play_break(edit drill) == older[5..8]
}

test "a pair that was waiting already is a new miss when she misses it in a story" {
  var drill = with_older_pairs_due()
  drill.deck.miss(drill.contrast().reversed(), -50)
  missed = play_story(edit drill, gap => gap == 0)
  expect play_break(edit drill) == [missed[0], older[0], older[1]] and drill.deck.cards.size == 21
}

test "if she misses a whole story, all of it comes back in order, in the one break" {
  var drill = Drill()
  missed = play_story(edit drill, _ => true)
  expect play_break(edit drill) == missed
  expect drill.reading.place == :street and drill.deck.cards.size == 8
}

test "however many are waiting, a miss in a story comes back at one of the next two breaks" (
  seed: Int,
) {
  var rng = random.new(seed), drill = with_older_pairs_due(), owed = List<Contrast>()
  for _ in 0..12 {
    mistakes = rng.below(1024)
    missed = play_story(edit drill, gap => (mistakes >> gap) % 2 == 1)
    revisited = play_break(edit drill, passes: rng.chance(0.5))
    expect owed.all(pair => revisited.has(pair))
    owed = missed.filter(pair => not revisited.has(pair))
  }
}

type Step = choose(Article) | reply(Bool) | go_on(Int) | choose_place(Place, Int)

fn Step.apply(self, edit drill: Drill) {
  match self {
    :choose(choice) => drill.choose(choice)
    :reply(reply) => drill.reply(reply)
    :go_on(seed) => drill.go_on(seed)
    :choose_place(place, seed) => drill.choose_place(place, seed)
  }
}

test "whatever she did before, every contrast that she was shown comes back, and can be learned" (
  steps: List<Step>,
) {
  var drill = Drill(), shown = List<Contrast>()
  for step in steps {
    step.apply(edit drill)
    if drill.phase is :questioned(_) and drill.revisit is none { shown.push(drill.contrast()) }
  }

  expect drill.deck.learned > 0 or shown.all(contrast => drill.deck.holds(contrast))
  var waiting = drill.deck.cards.map(card => card.contrast)
  drill.reply(true)
  for _ in 0..50 + 30 * waiting.size {
    if drill.deck.cards.is_empty() { break }
    if drill.revisit is some(revisit) { waiting.retain(contrast => contrast != revisit.contrast) }
    answer_rightly(edit drill)
  }

  expect waiting.is_empty() and drill.deck.cards.is_empty()
}

test "either opening of a revisit can come first" {
  var drill = Drill()
  miss(edit drill)
  finish_story(edit drill)
  (seed, first_answer) = each((0, Article.the), (1, Article.an))
  drill.go_on(seed)
  expect drill.puzzle().answers() == [first_answer]
}

test "the story after a slip of sound has a word whose spelling misleads" (seed: Int) {
  var drill = Drill()
  drill.choose(:a)
  finish_story(edit drill)
  drill.go_on(seed)
  expect gaps_of(drill.reading).any(puzzle => puzzle.gap.phrase.has_misleading_spelling())
}

// A save is checked against its types' claims as it's opened, and one that fails isn't read.
test "what's saved at any step of a day opens as it was" {
  var rng = random.new(each(0..4)), drill = Drill()
  while drill.day == 1 {
    match drill.phase {
      :choosing => drill.choose(Article.all[rng.below(4)])
      :questioned(_) => drill.reply(rng.chance(0.5))
      else => drill.go_on(rng.below(1000))
    }

    expect json.try_decode<Drill>(json.encode(drill)) == drill
  }
}

test "a save that would pass a miss, or spill what was never mentioned, doesn't open" {
  var drill = Drill()
  drill.choose(:an)
  saved = json.encode(drill)
  (sound, damaged) =
    each((`{"marked":"an"}`, `{"marked":"the"}`), (`"takes_part":false`, `"takes_part":true`))
  expect saved.contains(sound) and json.try_decode<Drill>(saved.replace(sound, damaged)) is none
}

// The same hero comes round on the fifth day, and so can the same sentence.
test "however far behind she gets, no pair waits twice" {
  var drill = Drill(), misses_in_stories = 0
  while drill.day < 12 {
    drill.choose(:the)
    if drill.phase is :questioned(_) and drill.revisit is none { misses_in_stories += 1 }
    drill.reply(true)
    drill.go_on(drill.gaps_answered())
  }

  pairs = drill.deck.cards.map(card => both_sides(card.contrast))
  expect Set.of(pairs).size == pairs.size
  expect pairs.size + drill.deck.learned < misses_in_stories
}

test "a wrong reply about a plural, or about one of several, asks for practice in plurals" {
  (reason, choice, reply, focus) = each(
    (Reason.new_plural, Article.an, false, Focus.plurals),
    (Reason.one_of_several, Article.nothing, true, Focus.plurals),
    (Reason.new_thing, Article.nothing, false, Focus.nouns),
    (Reason.known_plural, Article.a, true, Focus.situations),
    (Reason.new_plural, Article.an, true, Focus.anything),
  )
  var drill = Drill()
  while drill.puzzle().reason() != reason or drill.phase != :choosing {
    drill.choose(drill.puzzle().best_answer())
    drill.go_on(drill.gaps_answered())
  }

  drill.choose(choice)
  drill.reply(reply)
  expect drill.focus == focus
}

fn whereabouts(drill: Drill) -> Text {
  "{drill.day} {drill.reading.cast.hero.word} {drill.reading.place.word}"
}

test "from any place she can choose any, and the day carries on from there" {
  (from, to) = (each(Place.all), each(Place.all))
  var drill = Drill()
  while drill.day == 1 or drill.reading.place != from { answer_rightly(edit drill) }
  drill.choose_place(to, 6)
  expect (drill.day, drill.revisit) == (2, none)
  expect drill.reading == Reading(to, Cast { hero: :taras, friend: :grace }, :anything, 6)

  finish_story(edit drill)
  drill.go_on(1)
  expect whereabouts(drill)
    == if to == :bedroom { "3 Marta kitchen" } else { "2 Taras {to.next().word}" }
}

test "a place that she chooses during a question waits for her reply and the different opening" {
  var drill = Drill()
  drill.choose(:the)
  drill.choose_place(:canteen, 1)
  drill.go_on(1)
  expect drill.phase == :questioned(:the)

  drill.reply(true)
  expect drill.phase == :explained(:the, true) and drill.causes == Causes { situation: 1 }
  drill.go_on(2)
  expect drill.reading == Reading(:canteen, Cast { hero: :olia, friend: :grace }, :situations, 2)
  expect drill.deck.cards.size == 1
}

test "pairs that are due come back before the place that she chose last" {
  var drill = with_older_pairs_due()
  missed = drill.contrast()
  miss(edit drill)
  for _ in 0..4 { answer_rightly(edit drill) }
  drill.choose_place(:canteen, 1)
  drill.choose_place(:kitchen, 1)
  expect play_break(edit drill) == [missed, older[0], older[1]]
  expect whereabouts(drill) == "1 Olia kitchen" and drill.is_at_a_beginning()
}

test "a story begins another break only once she has answered something in it" {
  var drill = with_older_pairs_due()
  drill.choose_place(:canteen, 1)
  expect play_break(edit drill) == older[..3]
  drill.choose_place(:street, 1)
  expect whereabouts(drill) == "1 Olia street" and drill.revisit is none

  drill.choose(drill.puzzle().best_answer())
  drill.choose_place(:classroom, 1)
  expect play_break(edit drill) == older[3..6] and whereabouts(drill) == "1 Olia classroom"
}

test "a miss in a story that she leaves comes back after 4 more answers, wherever she gives them" {
  var drill = Drill()
  missed = drill.contrast()
  miss(edit drill)
  for place in [Place.bedroom, :street, :street, :canteen] {
    drill.choose_place(place, 1)
    expect drill.revisit is none and drill.reading.place == place
    answer_rightly(edit drill)
  }

  drill.choose_place(:playground, 1)
  expect play_break(edit drill) == [missed] and drill.reading.place == :playground
}

test "whatever she's doing, her choice is saved, costs nothing, and is where her next story is" (
  seed: Int,
  place: Place,
) {
  var rng = random.new(seed), drill = Drill()
  for _ in 0..rng.below(150) {
    step: Step = match drill.phase {
      _ if rng.chance(0.05) => :choose_place(Place.all[rng.below(6)], rng.below(1000))
      :choosing => :choose(Article.all[rng.below(4)])
      :questioned(_) => :reply(rng.chance(0.5))
      else => :go_on(rng.below(1000))
    }

    step.apply(edit drill)
  }

  before = copy drill
  drill.choose_place(place, seed)
  expect (drill.scores, drill.causes, drill.deck) == (before.scores, before.causes, before.deck)
  drill = json.decode<Drill>(json.encode(drill))
  drill.reply(true)
  while drill.revisit is not none or drill.phase != :choosing { answer_rightly(edit drill) }
  expect whereabouts(drill) == "{before.day} {before.reading.cast.hero.word} {place.word}"
  expect drill.is_at_a_beginning()
}
