// Checks what the page shows against the reader in reader.tests.
import random
import test_tabs { BrowserTab, css, open_tab }
import ./reader { opinion_of }

with test_tabs

fn expected_in(tab: BrowserTab, passage: Str, noun: Str) -> List<Text> {
  opinion_of(tab.texts(css("{passage} li")), tab.texts(css("{passage} .gapped b"))[0], noun).answers
}

fn written_in(tab: BrowserTab, passage: Str) -> Text {
  tab.texts(css("{passage} .gapped .article"))[0].replace("–", "nothing")
}

fn check_rewrite(tab: BrowserTab, passage: Str, noun: Str, expected: [Text]) {
  retold = expected_in(tab, ".retold", noun)
  expect expected_in(tab, ".told", noun) == expected and retold != expected
  expect expected.has(written_in(tab, ".told")) and retold.has(written_in(tab, ".retold"))
  expect tab.texts(css(".told .gapped b")) == tab.texts(css(".retold .gapped b"))

  written = written_in(tab, passage)
  expect written_in(tab, ".told") == written and written_in(tab, ".retold") != written
  if passage == ".notebook" { expect not retold.has(written) }
  if tab.count(css(".revisit .done")) > 0 {
    first = written_in(tab, ".revisit .done")
    expect first != written and retold.has(first)
  }
}

test "for two days, each gap accepts just what a reader of the screen would" {
  set_time_limit(120s)
  var rng = random.new(each(1, 2))
  tab = open_tab("/")
  while not tab.is_visible("Day 3") {
    passage = if tab.count(css(".revisit")) > 0 { ".revisit .current" } else { ".notebook" }
    noun = tab.texts(css(".word-card b"))[0]
    expected = expected_in(tab, passage, noun)
    options: List<Text> = if rng.chance(0.5) { expected } else { ["a", "an", "the", "nothing"] }
    tab.click(options[rng.below(options.size)])

    if tab.count(css(".reply")) > 0 {
      expect not expected.has(tab.texts(css(".refused"))[0])
      tab.click(if rng.chance(0.5) { "Yes" } else { "No" })
      check_rewrite(tab, passage, noun, expected)
    } else {
      expect tab.texts(css(".accepted")) == expected
    }

    tab.click("Next")
    if tab.count(css(".story-end")) > 0 { tab.click("Go on") }
  }
}
