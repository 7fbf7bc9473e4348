import random
import ./samples { both_sides }
import ./scores { Tally }

fn answer_rightly(edit drill: Drill) {
  drill.choose(drill.puzzle().best_answer())
  drill.go_on(1)
}

fn finish_story(edit drill: Drill) {
  while drill.phase is not :story_over(_) { answer_rightly(edit drill) }
}

test "a day goes through the six places, and the next has a new hero" {
  var drill = Drill(), visited = List<Text>()
  for _ in 0..7 {
    finish_story(edit drill)
    visited.push("{drill.day} {drill.reading.cast.hero.word} {drill.reading.place.word}")
    drill.go_on(1)
  }

  expect visited.join(", ")
    == "1 Olia kitchen, 1 Olia street, 1 Olia classroom, 1 Olia canteen, 1 Olia playground, "
      + "1 Olia bedroom, 2 Taras kitchen"
}

test "a miss waits for its question, and is counted once" {
  var drill = Drill()
  drill.choose(:the)
  drill.choose(:a)
  drill.go_on(1)
  expect drill.phase == :questioned(:the)
  expect drill.scores.meaning == Tally { right: 0, tried: 1 }

  drill.reply(true)
  drill.reply(false)
  expect drill.causes == Causes { situation: 1 }
  expect drill.focus == :situations
}

fn miss(edit drill: Drill) {
  puzzle = copy drill.puzzle()
  drill.choose(Article.all.first_where(it => verdict(puzzle, it) == :miss) else panic("no miss"))
  drill.reply(true)
  drill.go_on(1)
}

test "no more than three contrasts come between two stories, and the oldest are first" {
  var drill = Drill(), revisited = List<Text>()
  while drill.phase is not :story_over(_) { miss(edit drill) }
  drill.go_on(1)
  while drill.revisit is not none {
    revisited.push(drill.puzzle().noun().word)
    answer_rightly(edit drill)
  }

  expect revisited == ["apple", "apple", "apple", "apple", "money", "money"]
  expect drill.reading.place == :street and drill.deck.cards.size == 8
}

type Step = choose(Article) | reply(Bool) | go_on(Int)

test "whatever she did before, every contrast that she was shown comes back, and can be learned" (
  steps: List<Step>,
) {
  var drill = Drill(), shown = List<Contrast>()
  for step in steps {
    match step {
      :choose(choice) => drill.choose(choice)
      :reply(reply) => drill.reply(reply)
      :go_on(seed) => drill.go_on(seed)
    }

    if drill.phase is :questioned(_) and drill.revisit is none { shown.push(drill.contrast()) }
  }

  expect drill.deck.learned > 0 or shown.all(contrast => drill.deck.holds(contrast))
  var waiting = drill.deck.cards.map(card => card.contrast)
  drill.reply(true)
  for _ in 0..50 + 30 * waiting.size {
    if drill.deck.cards.is_empty() { break }
    if drill.revisit is some(revisit) { waiting.retain(contrast => contrast != revisit.contrast) }
    answer_rightly(edit drill)
  }

  expect waiting.is_empty() and drill.deck.cards.is_empty()
}

test "either opening of a revisit can come first" {
  var drill = Drill()
  miss(edit drill)
  finish_story(edit drill)
  (seed, first_answer) = each((0, Article.the), (1, Article.an))
  drill.go_on(seed)
  expect drill.puzzle().answers() == [first_answer]
}

test "the story after a slip of sound has a word whose spelling misleads" (seed: Int) {
  var drill = Drill()
  drill.choose(:a)
  finish_story(edit drill)
  drill.go_on(seed)
  gaps = [drill.puzzle().gap] + drill.reading.to_come.map(beat => beat.gap)
  expect gaps.any(gap => gap.phrase.has_misleading_spelling())
}

// A save is checked against its types' claims as it's opened, and one that fails starts afresh.
test "what's saved at any step of a day opens as it was" {
  var rng = random.new(each(0..4)), drill = Drill()
  while drill.day == 1 {
    match drill.phase {
      :choosing => drill.choose(Article.all[rng.below(4)])
      :questioned(_) => drill.reply(rng.chance(0.5))
      else => drill.go_on(rng.below(1000))
    }

    expect json.try_decode<Drill>(json.encode(drill)) == drill
  }
}

test "a save that would pass a miss, or spill what was never mentioned, doesn't open" {
  var drill = Drill()
  drill.choose(:an)
  saved = json.encode(drill)
  (sound, damaged) =
    each((`{"marked":"an"}`, `{"marked":"the"}`), (`"takes_part":false`, `"takes_part":true`))
  expect saved.contains(sound) and json.try_decode<Drill>(saved.replace(sound, damaged)) is none
}

// The same hero comes round on the fifth day, and so can the same sentence.
test "however far behind she gets, no pair waits twice" {
  var drill = Drill(), misses_in_stories = 0
  while drill.day < 12 {
    drill.choose(:the)
    if drill.phase is :questioned(_) and drill.revisit is none { misses_in_stories += 1 }
    drill.reply(true)
    drill.go_on(drill.gaps_answered())
  }

  pairs = drill.deck.cards.map(card => both_sides(card.contrast))
  expect Set.of(pairs).size == pairs.size
  expect pairs.size + drill.deck.learned < misses_in_stories
}
