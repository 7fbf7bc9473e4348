import test_tabs { BrowserTab, css, open_tab }
import ./pupil { answer, coach_says, miss }

with test_tabs

// Misses "Olia washes an apple", gets "an" for "a" once, and answers the rest rightly.
fn finish_first_story() -> BrowserTab {
  tab = open_tab("/")
  miss(tab, "the", "Yes")
  answer(tab, ["the", "nothing", "the", "an", "a", "a", "the"])
  tab
}

fn current(tab: BrowserTab) -> List<Text> { tab.texts(css(".revisit .current li")) }

fn apple_answer(tab: BrowserTab) -> Str {
  if current(tab).has("Dad gives Olia an apple.") { "the" } else { "an" }
}

test "the end of a story sums it up" {
  tab = finish_first_story()
  expect tab.texts(css(".result .english"))
    == ["6 of 8 right first time.", "1 sentence will come back for another try."]
  expect tab.count(css(".stars .right")) == 6 and tab.count(css(".stars .wrong_sound")) == 1
}

test "a story with no misses leads straight to the next place" {
  tab = open_tab("/")
  expect tab.texts(css(".trail [aria-current]")) == ["7:30 Breakfast"]
  answer(tab, ["an", "the", "nothing", "the", "a", "the", "a", "the"])
  expect tab.texts(css(".result .english")) == ["8 of 8 right first time."]
  tab.click("Go on")
  expect tab.texts(css(".trail [aria-current]")) == ["8:20 To school"]
  expect tab.count(css(".revisit")) == 0
}

test "the contrast comes back after the story, to be answered both ways" {
  tab = finish_first_story()
  tab.click("Go on")
  expect tab.texts(css(".revisit .gapped")) == ["Olia washes ? apple.", "Olia washes ? apple."]

  first = apple_answer(tab)
  answer(tab, [first])
  expect tab.texts(css(".revisit .gapped"))
    == ["Olia washes {first} apple.", "Olia washes ? apple."]
  expect apple_answer(tab) != first
  answer(tab, [apple_answer(tab)])
  expect tab.texts(css(".trail [aria-current]")) == ["8:20 To school"]
  tab.click("Progress")
  expect tab.texts(css(".cards .badge")) == ["1 of 2"]
}

test "a miss in a revisit gets its question and the same contrast" {
  tab = finish_first_story()
  tab.click("Go on")
  answer(tab, [apple_answer(tab)])
  opening = current(tab)
  tab.click("nothing")
  tab.click("No")
  expect coach_says(tab)[0] == "It was the noun."
  expect tab.count(css(".told li")) == opening.size
  expect tab.count(css(".told li")) + tab.count(css(".retold li")) == 5
  tab.click("Next")
  expect tab.count(css(".revisit")) == 0
  tab.click("Progress")
  expect tab.texts(css(".cards .badge")) == ["0 of 2"]
}
