// Choosing where the next story happens, from the day's trail.
import test_tabs { BrowserTab, css, open_tab, wait }
import ./pupil { answer, coach_says, miss, saved, scores, story }
import ./rules/samples { gaps_of }
import ./rules/words { Phrase }

with test_tabs

fn marked(tab: BrowserTab) -> List<Text> { tab.texts(css(".trail :is(b, [aria-current])")) }

fn up_next(tab: BrowserTab) -> List<Text> { tab.texts(css(".up-next .english")) }

// The words after every gap that the story has left.
fn phrases(tab: BrowserTab) -> List<Phrase> {
  gaps_of(saved(tab).reading).map(puzzle => puzzle.gap.phrase)
}

fn answer_rightly_until(tab: BrowserTab, selector: Str) {
  while tab.count(css(selector)) == 0 { answer(tab, [saved(tab).puzzle().best_answer().name]) }
}

fn expect_first_gap(tab: BrowserTab, start: Str, place: Str) {
  expect story(tab)[0].starts_with(start) and story(tab)[0].ends_with("{place}.")
  expect tab.count(css(".notebook .article")) == 0 and tab.is_enabled("the")
  expect up_next(tab).is_empty() and phrases(tab).any(phrase => phrase.is_plural())
}

test "Lunch begins a canteen story at once, and the day carries on from there" {
  tab = open_tab("/")
  tab.click("Lunch")
  expect_first_gap(tab, "It is lunchtime. Olia and", "canteen")
  expect marked(tab) == ["Day 1", "12:15 Lunch"]
  expect tab.texts(css(".trail .past")) == ["7:30 Breakfast", "8:20 To school", "9:00 Lesson"]
  expect scores(tab) == ["No answers yet", "No answers yet"]

  shown = story(tab)
  tab.reload()
  expect story(tab) == shown

  answer_rightly_until(tab, ".story-end")
  tab.click("Go on")
  expect_first_gap(tab, "Olia and", "playground")
  expect marked(tab) == ["Day 1", "13:00 Playtime"]
}

test "the place that she's in gives another story there, and her answers stay counted" {
  tab = open_tab("/")
  answer(tab, ["an", "the"])
  expect story(tab).last() == "Olia finds ? money under a napkin."
  tab.click("Breakfast")
  expect_first_gap(tab, "It is morning. Olia", "kitchen")
  expect story(tab).size <= 3 and tab.count(css(".trail .past")) == 0
  expect scores(tab) == ["2 of 2 right", "1 of 1 right"]
  expect marked(tab) == ["Day 1", "7:30 Breakfast"]
}

test "going on from Evening starts a new day, and pressing Breakfast there doesn't" {
  (label, hero, day) = each(("Go on", "Taras", "Day 2"), ("Breakfast", "Olia", "Day 1"))
  tab = open_tab("/")
  tab.click("Evening")
  answer_rightly_until(tab, ".story-end")
  expect tab.is_visible("The end of the day!")
  tab.click(label)
  expect_first_gap(tab, "It is morning. {hero}", "kitchen")
  expect marked(tab) == [day, "7:30 Breakfast"]
}

test "a story that she chooses after a tip about the sound has the extra practice" {
  tab = open_tab("/")
  tab.click("a")
  expect coach_says(tab)[0] == "Nearly! Now listen to the next word."
  tab.click("Lesson")
  expect_first_gap(tab, "Olia and", "classroom")
  expect phrases(tab).any(phrase => phrase.has_misleading_spelling())
  expect scores(tab) == ["1 of 1 right", "0 of 1 right"]
}

test "on a small phone, Tab reaches each place by name, Enter presses it, and a number answers" {
  key = each("1", "2", "3", "4")
  tab = open_tab("/")
  tab.resize(320, 640)
  tab.press("shift+tab")
  for name in ["Evening", "Playtime", "Lunch", "Lesson", "To school", "Breakfast"] {
    expect tab.name_of(css(".place:focus")) == name
    if name != "Breakfast" { tab.press("shift+tab") }
  }

  for _ in 0..4 { tab.press("tab") }
  tab.press("enter")
  wait(1s)
  expect_first_gap(tab, "Olia and", "playground")
  expect tab.is_focused(css(".choices"))
  tab.press(key)
  expect scores(tab)[0].ends_with("of 1 right")
}

test "a question and its different opening come before the place that she chose, even on a reload" {
  tab = open_tab("/")
  tab.click("the")
  tab.click("Lunch")
  tab.reload()
  expect coach_says(tab)[1] == "Has the story told us about this apple before?"
  expect up_next(tab) == ["Next story: Lunch. First, answer the question."]
  expect marked(tab) == ["Day 1", "7:30 Breakfast"] and tab.texts(css(".chosen")) == ["12:15 Lunch"]

  tab.click("Yes")
  expect tab.count(css(".retold")) == 1
  expect up_next(tab) == ["Next story: Lunch. Press Next when you’re ready."]
  tab.click("Next")
  expect_first_gap(tab, "It is lunchtime. Olia and", "canteen")
  expect scores(tab) == ["0 of 1 right", "No answers yet"] and tab.count(css(".chosen")) == 0
}

test "a pair that's due comes back first, and she can choose again meanwhile" {
  tab = open_tab("/")
  miss(tab, "the", "Yes")
  answer(tab, ["the", "nothing", "the", "a"])
  tab.click("Lunch")
  expect tab.texts(css(".revisit .gapped")) == ["Olia washes ? apple.", "Olia washes ? apple."]
  expect up_next(tab) == ["Next story: Lunch. First, the sentences that have come back."]

  tab.click("Evening")
  expect tab.texts(css(".chosen")) == ["19:30 Evening"]
  answer_rightly_until(tab, ".notebook")
  expect_first_gap(tab, "It is evening. Olia", "bedroom")
  expect scores(tab)[0] == "6 of 7 right" and marked(tab) == ["Day 1", "19:30 Evening"]
}

test "a second tab follows her choice, and a press there replaces it" {
  (tab, other) = (open_tab("/"), open_tab("/"))
  tab.click("the")
  tab.click("Lunch")
  expect other.texts(css(".chosen")) == ["12:15 Lunch"]
  other.click("Lesson")
  tab.click("Yes")
  tab.click("Next")
  for either in [tab, other] { expect_first_gap(either, "Olia and", "classroom") }
}
