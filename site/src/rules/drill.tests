import ./scores { Tally }

fn answer_rightly(edit drill: Drill) {
  drill.choose(drill.puzzle().best_answer())
  drill.go_on(1)
}

fn finish_story(edit drill: Drill) {
  while drill.phase is not :story_over(_) { answer_rightly(edit drill) }
}

test "a day goes through the six places, and the next has a new hero" {
  var drill = Drill(), visited = List<Text>()
  for _ in 0..7 {
    finish_story(edit drill)
    visited.push("{drill.day()} {drill.reading.cast.hero.word} {drill.reading.place.word}")
    drill.go_on(1)
  }

  expect visited.join(", ")
    == "1 Olia kitchen, 1 Olia street, 1 Olia classroom, 1 Olia canteen, 1 Olia playground, "
      + "1 Olia bedroom, 2 Taras kitchen"
}

test "a miss waits for its question, and is counted once" {
  var drill = Drill()
  drill.choose(:the)
  drill.choose(:a)
  drill.go_on(1)
  expect drill.phase == :questioned(:the)
  expect drill.scores.meaning == Tally { right: 0, tried: 1 }

  drill.reply(true)
  drill.reply(false)
  expect drill.causes == Causes { situation: 1 }
  expect drill.focus == :situations
}
