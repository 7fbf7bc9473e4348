// What a pupil on a phone can read, and can reach without scrolling. These run in Chromium.
import json
import random { Rng }
import test_tabs { BrowserTab, css, open_tab, wait }
import ./picture/props { props }
import ./pupil { open_at, open_saved, play_until, saved, scores, story }
import ./rules/drill { Drill }
import ./rules/places { Place }
import ./rules/words { Noun, Phrase }

with test_tabs

const card_texts = ".word-card :is(b, .ukrainian)"

// Near enough for both of the card's sizes of type.
const line_height = 19.0

fn lines_on_card(tab: BrowserTab) -> List<F64> {
  tab.bounding_boxes(css(card_texts)).map(box => (box.height / line_height).round())
}

// A line may end only after a word or a hyphen, so a text that has more lines than those is broken.
fn expect_whole_words(tab: BrowserTab) {
  lines = lines_on_card(tab)
  for i, text in tab.texts(css(card_texts)) {
    expect lines[i] <= F64(text.replace("-", " ").words().list().size)
  }
}

fn expect_nothing_cut_off(tab: BrowserTab) {
  expect not tab.overflows_horizontally(css("html, .coach, .choices, .word-card, .word-card span"))
}

fn expect_gap_in_sight(tab: BrowserTab) {
  for box in tab.bounding_boxes(css("#gap, .word-card, .tile")) {
    expect box.y >= 0.0 and box.y + box.height <= 640.0
  }

  // If any of the page is above the screen, there's no room left below the buttons' shadows.
  buttons = tab.bounding_box(css(".tiles"))
  expect tab.bounding_box(css(".masthead")).y >= 0.0 or buttons.y + buttons.height >= 630.0
}

test "on the first screen, apple and its translation each have one line" {
  tab = open_tab("/")
  for width in [320, 360, 390, 430] {
    tab.resize(width, 640)
    expect tab.texts(css(card_texts)) == ["apple", "яблуко"] and lines_on_card(tab) == [1.0, 1.0]
  }
}

test "the longest words are whole on a small phone, with the gap and its buttons in sight" {
  phrase = each("X-ray", "one-pound coin", "interesting poem", "strawberries", "teddies")
  tab = open_at(play_until(Drill(), drill => drill.puzzle().gap.phrase.text() == phrase))
  tab.resize(360, 640)
  tab.reload()
  wait(1s)
  expect_whole_words(tab)
  expect_nothing_cut_off(tab)
  expect_gap_in_sight(tab)
}

fn scroll_down(tab: BrowserTab, pixels: Int) {
  tab.scroll_by(css("html"), 0.0, F64(pixels))
  wait(1s)
}

fn scroll_at_random(tab: BrowserTab, edit rng: Rng) { scroll_down(tab, rng.between(-300, 600)) }

test "after she scrolls down to Next, the line that decides the answer is in sight" {
  tab = open_tab("/")
  tab.resize(360, 640)
  tab.click("an")
  scroll_down(tab, 2000)
  tab.click("Next")
  wait(1s)
  expect story(tab) == [
    "It is morning. Olia is in the kitchen.",
    "Olia washes an apple.",
    "Olia puts ? apple in her lunch box.",
  ]
  for box in tab.bounding_boxes(css(".notebook li, .tile")) {
    expect box.y >= 0.0 and box.y + box.height <= 640.0
  }
}

test "the second click of a double click on Next doesn't answer the gap that comes under it" {
  tab = open_tab("/")
  tab.resize(360, 640)
  for choice in ["an", "the", "nothing", "the"] {
    tab.click(choice)
    wait(1s)
    tab.double_click("Next")
    wait(1s)
  }

  expect scores(tab)[0] == "4 of 4 right" and tab.is_enabled("the")
}

// A gap for each phrase that the stories have.
fn gaps_with_every_phrase() -> List<Drill> {
  var found = Map<Phrase, Drill>(), drill = Drill()
  for seed in 0..20_000 {
    if not found.has(drill.puzzle().gap.phrase) { found[drill.puzzle().gap.phrase] = drill }
    drill.choose(drill.puzzle().best_answer())
    drill.go_on(seed)
    if drill.phase != :choosing { drill.go_on(seed) }
  }

  expect Noun.all.all(noun => found.any((phrase, _) => phrase.noun == noun))
  found.values()
}

test "every word on every card is whole, at any width" {
  set_time_limit(5m)

  // 897 is the narrowest that has two columns. Nothing fits in 160, so any word that could ever be
  // broken is broken there, in more places than a space or a hyphen could hide.
  (width, shows_ukrainian) = each((160, true), (320, true), (320, false), (430, true), (897, true))
  tab = open_tab("/")
  tab.resize(width, 640)
  if not shows_ukrainian { tab.click("Українська") }
  for drill in gaps_with_every_phrase() {
    tab.store(:local, "drill", json.encode(drill))
    expect tab.texts(css(".word-card b")) == [drill.puzzle().gap.phrase.word()]
    expect tab.count(css(".word-card > :is(.picture, button)")) == 2
    expect_whole_words(tab)
    if width >= 320 { expect_nothing_cut_off(tab) }
  }
}

test "for a day on a small phone, each new gap and its buttons are in sight, below all that fits" {
  set_time_limit(5m)
  (seed, shows_ukrainian) = each((1, true), (2, false))
  var rng = random.new(seed), second_sides = 0
  tab = open_tab("/")
  tab.resize(360, 640)
  if not shows_ukrainian { tab.click("Українська") }
  tab.reload()
  while not tab.is_visible("Day 2") {
    wait(1s)
    expect_gap_in_sight(tab)
    if rng.chance(0.2) {
      scroll_at_random(tab, edit rng)
      tab.reload()
      wait(1s)
      expect_gap_in_sight(tab)
    }

    second_sides += tab.count(css(".revisit .done"))
    tab.click(["a", "an", "the", "the", "nothing"][rng.below(5)])
    wait(1s)
    if tab.count(css(".reply")) > 0 { tab.click("Yes") }
    scroll_at_random(tab, edit rng)
    tab.click("Next")
    if tab.count(css(".story-end")) > 0 { tab.click("Go on") }
  }

  expect second_sides > 0
}

// In any room, a clock's different opening is the same shop, so two pairs can share a side.
fn misses_clocks_until_a_gap_repeats() -> (Drill, Drill) {
  var drill = Drill()
  for seed in 0..20_000 {
    drill.choose(
      if drill.puzzle().noun() == :clock { :nothing } else { drill.puzzle().best_answer() }
    )
    drill.reply(true)
    before = copy drill
    drill.go_on(seed / 3)
    if before.revisit is not none and before.puzzle() == drill.puzzle() { return (before, drill) }
  }

  panic("no gap came twice in a row")
}

test "a revisit is in sight even if it begins with the very gap that she has just left" {
  (before, after) = misses_clocks_until_a_gap_repeats()
  tab = open_at(before)
  tab.resize(360, 640)
  wait(1s)
  tab.hover("Next")

  // Pressing Next would pick a side at random, so the step is taken for her.
  tab.store(:local, "drill", json.encode(after))
  wait(1s)
  expect_gap_in_sight(tab)
}

test "at any width, each place has its own picture and room for a finger, on any day" {
  width = each(320, 360, 704, 705, 897, 1056, 1057)
  tab = open_saved(json.encode(Drill()).replace(`"day":1,`, `"day":1000,`))
  tab.resize(width, 640)
  tab.reload()
  wait(1s)
  expect tab.is_visible("Day 1000") and tab.bounding_boxes(css(".place svg")).size == 6
  boxes = tab.bounding_boxes(css(".place"))
  for i, box in boxes {
    expect box.width >= 40.0 and box.height >= 40.0 and box.y >= 0.0
    expect not boxes[..i].any(other => other.overlaps(box))
  }

  for place in Place.all {
    tab.tap(place.title)
    wait(1s)
    expect saved(tab).reading.place == place
    expect not tab.overflows_horizontally(css("html, .trail, .place"))
  }
}

fn two_stories_with_the_same_first_gap() -> (Drill, Drill) {
  var found = Map<Text, Drill>()
  for seed in 0..20_000 {
    var drill = Drill()
    drill.choose_place(:canteen, seed)
    first = found.get_or_insert(json.encode(drill.puzzle()), drill)
    if first != drill { return (first, drill) }
  }

  panic("no two stories began alike")
}

test "a chosen story is in sight even if it begins with the very gap that she has just left" {
  (before, after) = two_stories_with_the_same_first_gap()
  tab = open_at(before)
  tab.resize(360, 640)
  scroll_down(tab, 2000)

  // Pressing Lunch would pick a story at random, so the step is taken for her.
  tab.store(:local, "drill", json.encode(after))
  wait(1s)
  expect_gap_in_sight(tab)
}

test "each word in Try it fits its button" {
  tab = open_tab("/")
  tab.click("Try it")
  for width in [320, 360, 897] {
    tab.resize(width, 640)
    expect not tab.overflows_horizontally(css("html, .nouns button"))
  }
}

// A finished story for each name that the picture's row can end with, when it has four things or
// five.
fn fullest_pictures() -> List<Drill> {
  var found = Map<(Text, Int), Drill>(), drill = Drill()
  for seed in 0..20_000 {
    drill.choose(drill.puzzle().best_answer())
    drill.go_on(seed)
    :story_over(choice) = drill.phase else continue
    lines = drill.puzzle().opening + [drill.puzzle().gap.filled(choice)]
    last = props(drill.reading.place, lines).last() else panic("the picture is empty")
    if last.count > 1 and last.spot.x > 500 { found[(last.name(), last.spot.x)] = drill }
  }

  expect found.any((key, _) => key.0 == "strawberries")
  found.values()
}

test "everything in the picture is inside its frame, and no tag covers another" {
  set_time_limit(5m)
  tab = open_tab("/")
  tab.resize(320, 640)
  for drill in fullest_pictures() {
    tab.store(:local, "drill", json.encode(drill))
    wait(1s)
    expect not tab.overflows_horizontally(css("html, .story-end"))
    frame = tab.bounding_box(css("svg.picture"))
    for box in tab.bounding_boxes(css("svg.picture :is(.thing, .name-tag)")) {
      expect box.x >= frame.x and box.x + box.width <= frame.x + frame.width
      expect box.y >= frame.y and box.y + box.height <= frame.y + frame.height
    }

    tags = tab.bounding_boxes(css("svg.picture .tag"))
    for i, tag in tags {
      expect tags[..i].all(other => {
        other.x + other.width <= tag.x
          or tag.x + tag.width <= other.x
          or other.y + other.height <= tag.y
          or tag.y + tag.height <= other.y
      })
    }
  }
}
