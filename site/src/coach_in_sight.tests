// Where the page scrolls to after an answer or a reply. These run in Chromium.
import random { Rng }
import test_tabs { BrowserTab, css, open_tab, wait }
import ./pupil { coach_says, open_at, play_until, scores, story }
import ./rules/drill { Drill }

with test_tabs

fn open_phone(width: Int, height: Int) -> BrowserTab {
  tab = open_tab("/")
  tab.resize(width, height)
  tab.reload()
  wait(1s)
  tab
}

fn tap(tab: BrowserTab, labels: [Str]) {
  for label in labels {
    tab.tap(label)
    wait(1s)
  }
}

const first_line = ".note > :first-child"

fn expect_in_sight(tab: BrowserTab, selector: Str, height: Int) {
  box = tab.bounding_box(css(selector))
  expect box.y >= 0.0 and box.y + box.height <= F64(height)
}

test "after a apple on a small phone, Nearly is in sight, and Enter presses Next" {
  (width, height) = each((320, 640), (320, 568), (740, 330))
  tab = open_phone(width, height)
  tap(tab, ["a"])
  expect coach_says(tab)[0].starts_with("Nearly!")
  expect_in_sight(tab, first_line, height)
  if height == 640 {
    for part in [".response", ".next"] { expect_in_sight(tab, part, height) }
  }

  tab.press("enter")
  expect story(tab).last() == "Olia puts ? apple in her lunch box."
}

test "the sentence about money is in sight with its question, and then so is the finding" {
  tab = open_phone(360, 640)
  tap(tab, ["an", "Next", "the", "Next", "the"])
  expect story(tab).last() == "Olia finds the ? money under a napkin."
  for part in ["#gap", ".note", ".replies"] { expect_in_sight(tab, part, 640) }
  tap(tab, ["Yes"])
  expect coach_says(tab)[0] == "It was the situation."
  expect_in_sight(tab, first_line, 640)
}

fn scrolled(tab: BrowserTab) -> F64 { -tab.bounding_box(css(".page")).y }

fn scroll_at_random(tab: BrowserTab, edit rng: Rng) {
  if rng.chance(0.5) { tab.scroll_by(css("html"), 0.0, F64(rng.between(-400, 400))) }
}

// She presses a key, so that the test itself scrolls nothing into view.
fn expect_least_scrolling(tab: BrowserTab, key: Str, height: Int) {
  wait(1s)
  before = scrolled(tab)
  tab.press(key)
  wait(1s)
  expect_in_sight(tab, first_line, height)

  // Each keeps a small margin from the screen's edge. The largest is below Yes and No: 13 pixels of
  // their note, and the 6 that it rises as it appears.
  buttons = tab.bounding_box(css(".replies, .next"))
  room_below = F64(height) - buttons.y - buttons.height
  is_coach_at_top = tab.bounding_box(css(".note")).y <= 12.0
  expect room_below >= 0.0 or is_coach_at_top
  if scrolled(tab) > before { expect room_below <= 20.0 }

  // An answer removes the reminder, which can shorten the page, and a reply removes her choices.
  is_at_end = tab.bounding_box(css(".page")).height - scrolled(tab) <= F64(height) + 1.0
  if scrolled(tab) < before and key != "y" { expect is_coach_at_top or is_at_end }
}

test "after any answer or reply, the page scrolls just to the buttons, and never past the coach" {
  set_time_limit(5m)
  (width, height) = each((320, 568), (360, 640), (740, 330), (900, 400), (1280, 560), (1366, 650))
  var rng = random.new(width), said = Set<Text>(), revisited = 0
  tab = open_phone(width, height)
  for _ in 0..24 {
    revisited += tab.count(css(".revisit"))
    scroll_at_random(tab, edit rng)
    expect_least_scrolling(tab, "{rng.between(1, 4)}", height)
    said.add(coach_says(tab)[0].first_bytes(3))
    if tab.count(css(".reply")) > 0 {
      scroll_at_random(tab, edit rng)
      expect_least_scrolling(tab, "y", height)
    }

    tab.press("enter")
    if tab.count(css(".story-end")) > 0 { tab.press("enter") }
  }

  expect scores(tab)[0].ends_with("of 24 right")
  expect revisited > 0 and said == Set.of(["Yes", "Nea", "Not"])
}

test "a double click on an answer doesn't press Yes, No or Next when they come under it" {
  tab = open_phone(360, 640)
  tap(tab, ["an", "Next", "the", "Next"])
  tab.double_click(each("a", "the", "nothing"))
  wait(1s)
  expect tab.count(css(".tile:disabled")) == 4
}

// Beside a long story the coach sticks to the top of the screen, and doesn't move as the page does.
test "the buttons come into sight even if she has scrolled back to read a long story" {
  set_time_limit(5m)
  (width, height) = each((900, 400), (1280, 480))
  key = each("1", "2", "3", "4")
  tab = open_at(play_until(Drill(), drill => {
    drill.puzzle().opening.size >= 12 and drill.puzzle().reason() == :new_thing
  }))

  tab.resize(width, height)
  tab.scroll_by(css("html"), 0.0, -2000.0)
  expect_least_scrolling(tab, key, height)
}
