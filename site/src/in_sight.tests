// Where the page scrolls to: at a new gap, and after an answer or a reply. These run in Chromium.
import json
import random { Rng }
import test_tabs { BrowserTab, css, open_tab, wait }
import ./pupil { answer, coach_says, miss, open_at, open_phone, play_until, scores, story, tap }
import ./rules/drill { Drill }

with test_tabs

fn expect_in_sight(tab: BrowserTab, selector: Str, height: Int) {
  boxes = tab.bounding_boxes(css(selector))
  expect not boxes.is_empty()
  for box in boxes { expect box.y >= 0.0 and box.y + box.height <= F64(height) }
}

// On a screen that's 640 pixels high.
pub fn expect_gap_in_sight(tab: BrowserTab) {
  expect_in_sight(tab, "#gap, .word-card, .tile", 640)

  // If any of the page is above the screen, there's no room left below the buttons' shadows.
  buttons = tab.bounding_box(css(".tiles"))
  expect tab.bounding_box(css(".masthead")).y >= 0.0 or buttons.y + buttons.height >= 630.0
}

fn scroll_down(tab: BrowserTab, pixels: Int) {
  tab.scroll_by(css("html"), 0.0, F64(pixels))
  wait(1s)
}

fn scroll_at_random(tab: BrowserTab, edit rng: Rng) { scroll_down(tab, rng.between(-400, 600)) }

test "the last gap of a story and its buttons are in sight on a small screen" {
  (width, height) = each((360, 640), (1280, 560))
  tab = open_tab("/")
  tab.resize(width, height)
  answer(tab, ["an", "the", "nothing", "the", "a", "a", "a"])
  wait(1s)
  for part in ["#gap", ".tiles"] { expect_in_sight(tab, part, height) }

  for screen in ["Story", "Try it", "Words", "Progress"] {
    tab.click(screen)
    expect not tab.overflows_horizontally(css("html"))
  }
}

test "on a phone, a revisit shows just the opening that she's answering" {
  tab = open_tab("/")
  tab.resize(360, 700)
  miss(tab, "the", "Yes")
  answer(tab, ["the", "nothing", "the", "a", "a", "a", "the"])
  tab.click("Go on")
  wait(1s)
  expect tab.texts(css(".revisit .gapped")) == ["Olia washes ? apple."]
  expect tab.bounding_box(css(".revisit")).y >= 0.0
}

test "after she scrolls down to Next, the line that decides the answer is in sight" {
  tab = open_tab("/")
  tab.resize(360, 640)
  tab.click("an")
  scroll_down(tab, 2000)
  tab.click("Next")
  wait(1s)
  expect story(tab) == [
    "It is morning. Olia is in the kitchen.",
    "Olia washes an apple.",
    "Olia puts ? apple in her lunch box.",
  ]
  expect_in_sight(tab, ".notebook li, .tile", 640)
}

test "for a day on a small phone, each new gap and its buttons are in sight, below all that fits" {
  set_time_limit(5m)
  (seed, shows_ukrainian) = each((1, true), (2, false))
  var rng = random.new(seed), second_sides = 0
  tab = open_tab("/")
  tab.resize(360, 640)
  if not shows_ukrainian { tab.click("Українська") }
  tab.reload()
  while not tab.is_visible("Day 2") {
    wait(1s)
    expect_gap_in_sight(tab)
    if rng.chance(0.2) {
      scroll_at_random(tab, edit rng)
      tab.reload()
      wait(1s)
      expect_gap_in_sight(tab)
    }

    second_sides += tab.count(css(".revisit .done"))
    tab.click(["a", "an", "the", "the", "nothing"][rng.below(5)])
    wait(1s)
    if tab.count(css(".reply")) > 0 { tab.click("Yes") }
    scroll_at_random(tab, edit rng)
    tab.click("Next")
    if tab.count(css(".story-end")) > 0 { tab.click("Go on") }
  }

  expect second_sides > 0
}

// In any room, a clock's different opening is the same shop, so two pairs can share a side.
fn misses_clocks_until_a_gap_repeats() -> (Drill, Drill) {
  var drill = Drill()
  for seed in 0..20_000 {
    drill.choose(
      if drill.puzzle().noun() == :clock { :nothing } else { drill.puzzle().best_answer() }
    )
    drill.reply(true)
    before = copy drill
    drill.go_on(seed / 3)
    if before.revisit is not none and before.puzzle() == drill.puzzle() { return (before, drill) }
  }

  panic("no gap came twice in a row")
}

test "a revisit is in sight even if it begins with the very gap that she has just left" {
  (before, after) = misses_clocks_until_a_gap_repeats()
  tab = open_at(before)
  tab.resize(360, 640)
  wait(1s)
  tab.hover("Next")

  // Pressing Next would pick a side at random, so the step is taken for her.
  tab.store(:local, "drill", json.encode(after))
  wait(1s)
  expect_gap_in_sight(tab)
}

fn two_stories_with_the_same_first_gap() -> (Drill, Drill) {
  var found = Map<Text, Drill>()
  for seed in 0..20_000 {
    var drill = Drill()
    drill.choose_place(:canteen, seed)
    first = found.get_or_insert(json.encode(drill.puzzle()), drill)
    if first != drill { return (first, drill) }
  }

  panic("no two stories began alike")
}

test "a chosen story is in sight even if it begins with the very gap that she has just left" {
  (before, after) = two_stories_with_the_same_first_gap()
  tab = open_at(before)
  tab.resize(360, 640)
  scroll_down(tab, 2000)

  // Pressing Lunch would pick a story at random, so the step is taken for her.
  tab.store(:local, "drill", json.encode(after))
  wait(1s)
  expect_gap_in_sight(tab)
}

const first_line = ".note > :first-child"

test "after a apple on a small phone, Nearly is in sight, and Enter presses Next" {
  (width, height) = each((320, 640), (320, 568), (740, 330))
  tab = open_phone(width, height)
  tap(tab, ["a"])
  expect coach_says(tab)[0].starts_with("Nearly!")
  expect_in_sight(tab, first_line, height)
  if height == 640 {
    for part in [".response", ".next"] { expect_in_sight(tab, part, height) }
  }

  tab.press("enter")
  expect story(tab).last() == "Olia puts ? apple in her lunch box."
}

test "the sentence about money is in sight with its question, and then so is the finding" {
  tab = open_phone(360, 640)
  tap(tab, ["an", "Next", "the", "Next", "the"])
  expect story(tab).last() == "Olia finds the ? money under a napkin."
  for part in ["#gap", ".note", ".replies"] { expect_in_sight(tab, part, 640) }
  tap(tab, ["Yes"])
  expect coach_says(tab)[0] == "It was the situation."
  expect_in_sight(tab, first_line, 640)
}

fn scrolled(tab: BrowserTab) -> F64 { -tab.bounding_box(css(".page")).y }

// She presses a key, so that the test itself scrolls nothing into view.
fn expect_least_scrolling(tab: BrowserTab, key: Str, height: Int) {
  wait(1s)
  before = scrolled(tab)
  tab.press(key)
  wait(1s)
  expect_in_sight(tab, first_line, height)

  // Each keeps a small margin from the screen's edge. The largest is below Yes and No: 13 pixels of
  // their note, and the 6 that it rises as it appears.
  buttons = tab.bounding_box(css(".replies, .next"))
  room_below = F64(height) - buttons.y - buttons.height
  is_coach_at_top = tab.bounding_box(css(".note")).y <= 12.0
  expect room_below >= 0.0 or is_coach_at_top
  if scrolled(tab) > before { expect room_below <= 20.0 }

  // An answer removes the reminder, which can shorten the page, and a reply removes her choices.
  is_at_end = tab.bounding_box(css(".page")).height - scrolled(tab) <= F64(height) + 1.0
  if scrolled(tab) < before and key != "y" { expect is_coach_at_top or is_at_end }
}

test "after any answer or reply, the page scrolls just to the buttons, and never past the coach" {
  set_time_limit(5m)
  (width, height) = each((320, 568), (360, 640), (740, 330), (900, 400), (1280, 560), (1366, 650))
  var rng = random.new(width), said = Set<Text>(), revisited = 0
  tab = open_phone(width, height)
  for _ in 0..24 {
    revisited += tab.count(css(".revisit"))
    if rng.chance(0.5) { scroll_at_random(tab, edit rng) }
    expect_least_scrolling(tab, "{rng.between(1, 4)}", height)
    said.add(coach_says(tab)[0].first_bytes(3))
    if tab.count(css(".reply")) > 0 {
      if rng.chance(0.5) { scroll_at_random(tab, edit rng) }
      expect_least_scrolling(tab, "y", height)
    }

    tab.press("enter")
    if tab.count(css(".story-end")) > 0 { tab.press("enter") }
  }

  expect scores(tab)[0].ends_with("of 24 right")
  expect revisited > 0 and said == Set.of(["Yes", "Nea", "Not"])
}

// Beside a long story the coach sticks to the top of the screen, and doesn't move as the page does.
test "the buttons come into sight even if she has scrolled back to read a long story" {
  set_time_limit(5m)
  (width, height) = each((900, 400), (1280, 480))
  key = each("1", "2", "3", "4")
  tab = open_at(play_until(Drill(), drill => {
    drill.puzzle().opening.size >= 12 and drill.puzzle().reason() == :new_thing
  }))

  tab.resize(width, height)
  tab.scroll_by(css("html"), 0.0, -2000.0)
  expect_least_scrolling(tab, key, height)
}
