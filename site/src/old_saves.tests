// Each file in old_saves was written by an earlier version of the page.
import json
import test_tabs { css }
import ./every_story { expect_reader_agrees }
import ./pupil { coach_says, open_saved, play_until, scores }
import ./rules/drill { Drill }
import ./rules/samples { gaps_of }

const saves = embed "old_saves/"
const third_revisit: [u8] = embed "old_saves/refused_in_third_revisit.json"
const first_story: [u8] = embed "old_saves/first_story.json"

// In each, she chose nothing for one of three, and has replied to "Can you count".
const replied_yes: [u8] = embed "old_saves/counted_one_of_three.json"
const replied_no: [u8] = embed "old_saves/uncounted_one_of_three.json"

fn each_save() -> Text { saves[each(0..saves.size)].1.utf8_lossy() }

fn score_in(saved: json.Node, skill: Str) -> Text {
  tally = saved.at("scores").at(skill)
  if tally.at("tried").int() == 0 { return "No answers yet" }
  "{tally.at("right").int()} of {tally.at("tried").int()} right"
}

test "every old save opens with its scores and its pairs" with test_tabs {
  text = each_save()
  saved = json.parse(text)
  tab = open_saved(text)
  expect scores(tab) == [score_in(saved.root(), "meaning"), score_in(saved.root(), "sound")]

  tab.click("Progress")
  listed = tab.texts(css(".cards .sentence"))
  for card in saved.at("deck").at("cards").items() {
    gap = card.at("contrast").at("told").at("gap")
    start = "{gap.at("frame").at("before").text()}___ {gap.at("phrase").at("noun").text()}"
    expect listed.any(sentence => sentence.starts_with(start))
  }
}

test "the reader accepts the same articles as the page, at every gap that an old save holds" {
  drill = json.decode<Drill>(each_save())
  expect_reader_agrees(drill.puzzle())
  for card in drill.deck.cards {
    expect_reader_agrees(card.contrast.told)
    expect_reader_agrees(card.contrast.retold)
  }

  for puzzle in gaps_of(drill.reading) { expect_reader_agrees(puzzle) }
}

test "an old save's pairs are all older, so a break that has had three of them ends" {
  var drill = json.decode<Drill>(third_revisit)
  expect drill.deck.cards.all(card => not card.is_new_miss)
  drill.go_on(1)
  drill.choose(drill.puzzle().best_answer())
  drill.go_on(1)
  expect drill.revisit is none and drill.deck.next_due(drill.gaps_answered()) is not none
}

test "the very first story is as it always was, down to its different openings" {
  expect Drill() == json.decode<Drill>(first_story)
}

test "an old save that's explaining a miss still gives the cause that was counted" with test_tabs {
  (saved, finding) = each(
    (replied_yes, "You knew that! Only the little word slipped."),
    (replied_no, "It was the noun."),
  )
  expect coach_says(open_saved(saved.utf8_lossy()))[0] == finding
}

test "an old save's story goes on with no plural, and the next story has one" {
  var drill = json.decode<Drill>(each_save())
  place = copy drill.reading.place
  drill.reply(true)
  drill = play_until(drill, it => it.puzzle().kind() == :plural)
  expect drill.reading.place == place.next()
}

test "from any old save she can choose a place, and it's the same day" {
  var drill = json.decode<Drill>(each_save())
  (day, cast) = (copy drill.day, copy drill.reading.cast)
  expect drill.chosen_place is none
  drill.choose_place(:kitchen, 1)
  drill.reply(true)
  drill = play_until(drill, it => it.revisit is none)
  expect (drill.day, drill.reading.cast.hero, drill.reading.place) == (day, cast.hero, :kitchen)
  expect drill.is_at_a_beginning()
}
