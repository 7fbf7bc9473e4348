// Whether the words and the buttons fit a narrow screen. These run in Chromium.
import json
import test_tabs { BrowserTab, css, open_tab, wait }
import ./in_sight { expect_gap_in_sight }
import ./pupil { open_at, open_saved, play_until, saved }
import ./rules/drill { Drill }
import ./rules/places { Place }
import ./rules/words { Noun, Phrase }

with test_tabs

const card_texts = ".word-card :is(b, .ukrainian)"

// Near enough for both of the card's sizes of type.
const line_height = 19.0

fn lines_on_card(tab: BrowserTab) -> List<F64> {
  tab.bounding_boxes(css(card_texts)).map(box => (box.height / line_height).round())
}

// A line may end only after a word or a hyphen, so a text that has more lines than those is broken.
fn expect_whole_words(tab: BrowserTab) {
  lines = lines_on_card(tab)
  for i, text in tab.texts(css(card_texts)) {
    expect lines[i] <= F64(text.replace("-", " ").words().list().size)
  }
}

fn expect_nothing_cut_off(tab: BrowserTab) {
  expect not tab.overflows_horizontally(css("html, .coach, .choices, .word-card, .word-card span"))
}

test "on the first screen, apple and its translation each have one line" {
  tab = open_tab("/")
  for width in [320, 360, 390, 430] {
    tab.resize(width, 640)
    expect tab.texts(css(card_texts)) == ["apple", "яблуко"] and lines_on_card(tab) == [1.0, 1.0]
  }
}

test "the longest words are whole on a small phone, with the gap and its buttons in sight" {
  phrase = each("X-ray", "one-pound coin", "interesting poem", "strawberries", "teddies")
  tab = open_at(play_until(Drill(), drill => drill.puzzle().gap.phrase.text() == phrase))
  tab.resize(360, 640)
  tab.reload()
  wait(1s)
  expect_whole_words(tab)
  expect_nothing_cut_off(tab)
  expect_gap_in_sight(tab)
}

// A gap for each phrase that the stories have.
fn gaps_with_every_phrase() -> List<Drill> {
  var found = Map<Phrase, Drill>(), drill = Drill()
  for seed in 0..20_000 {
    if not found.has(drill.puzzle().gap.phrase) { found[drill.puzzle().gap.phrase] = drill }
    drill.choose(drill.puzzle().best_answer())
    drill.go_on(seed)
    if drill.phase != :choosing { drill.go_on(seed) }
  }

  expect Noun.all.all(noun => found.any((phrase, _) => phrase.noun == noun))
  found.values()
}

test "every word on every card is whole, at any width" {
  set_time_limit(5m)

  // 897 is the narrowest that has two columns. Nothing fits in 160, so any word that could ever be
  // broken is broken there, in more places than a space or a hyphen could hide.
  (width, shows_ukrainian) = each((160, true), (320, true), (320, false), (430, true), (897, true))
  tab = open_tab("/")
  tab.resize(width, 640)
  if not shows_ukrainian { tab.click("Українська") }
  for drill in gaps_with_every_phrase() {
    tab.store(:local, "drill", json.encode(drill))
    expect tab.texts(css(".word-card b")) == [drill.puzzle().gap.phrase.word()]
    expect tab.count(css(".word-card > :is(.picture, button)")) == 2
    expect_whole_words(tab)
    if width >= 320 { expect_nothing_cut_off(tab) }
  }
}

test "at any width, each place has its own picture and room for a finger, on any day" {
  width = each(320, 360, 704, 705, 897, 1056, 1057)
  tab = open_saved(json.encode(Drill()).replace(`"day":1,`, `"day":1000,`))
  tab.resize(width, 640)
  tab.reload()
  wait(1s)
  expect tab.is_visible("Day 1000") and tab.bounding_boxes(css(".place svg")).size == 6
  boxes = tab.bounding_boxes(css(".place"))
  for i, box in boxes {
    expect box.width >= 40.0 and box.height >= 40.0 and box.y >= 0.0
    expect not boxes[..i].any(other => other.overlaps(box))
  }

  for place in Place.all {
    tab.tap(place.title)
    wait(1s)
    expect saved(tab).reading.place == place
    expect not tab.overflows_horizontally(css("html, .trail, .place"))
  }
}

test "each word in Try it fits its button" {
  tab = open_tab("/")
  tab.click("Try it")
  for width in [320, 360, 897] {
    tab.resize(width, 640)
    expect not tab.overflows_horizontally(css("html, .nouns button"))
  }
}
