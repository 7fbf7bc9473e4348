// What a pupil on a phone can read, and can reach without scrolling. These run in Chromium.
import test_tabs { BrowserTab, css, open_tab, wait }
import ./pupil { open_at, play_until }
import ./rules/drill { Drill }

with test_tabs

const card_texts = ".word-card :is(b, .ukrainian)"

// Near enough for both of the card's sizes of type.
const line_height = 19.0

fn lines_on_card(tab: BrowserTab) -> List<F64> {
  tab.bounding_boxes(css(card_texts)).map(box => (box.height / line_height).round())
}

// A line may end only after a word or a hyphen, so a text that has more lines than those is broken.
fn expect_whole_words(tab: BrowserTab) {
  lines = lines_on_card(tab)
  for i, text in tab.texts(css(card_texts)) {
    expect lines[i] <= F64(text.replace("-", " ").words().list().size)
  }
}

fn expect_nothing_cut_off(tab: BrowserTab) {
  expect not tab.overflows_horizontally(css("html, .coach, .choices, .word-card, .word-card span"))
}

fn expect_gap_in_sight(tab: BrowserTab) {
  for box in tab.bounding_boxes(css("#gap, .word-card, .tile")) {
    expect box.y >= 0.0 and box.y + box.height <= 640.0
  }
}

test "on the first screen, apple and its translation each have one line" {
  tab = open_tab("/")
  for width in [320, 360, 390, 430] {
    tab.resize(width, 640)
    expect tab.texts(css(card_texts)) == ["apple", "яблуко"] and lines_on_card(tab) == [1.0, 1.0]
  }
}

test "the longest words are whole on a small phone, with the gap and its buttons in sight" {
  phrase = each("X-ray", "one-pound coin", "interesting poem")
  tab = open_at(play_until(Drill(), drill => drill.puzzle().gap.phrase.text() == phrase))
  tab.resize(360, 640)
  tab.reload()
  wait(1s)
  expect_whole_words(tab)
  expect_nothing_cut_off(tab)
  expect_gap_in_sight(tab)
}
