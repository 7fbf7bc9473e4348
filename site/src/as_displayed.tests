// Checks what the page shows against the reader in reader.tests, and the record in markbook.tests.
import random { Rng }
import test_tabs { BrowserTab, css, open_tab }
import ./markbook { Markbook }
import ./pupil { coach_says }
import ./reader { Finding, Mark, Opinion, opinion_of }

with test_tabs

fn opinion_in(tab: BrowserTab, passage: Str, noun: Str) -> Opinion {
  opinion_of(tab.texts(css("{passage} li")), tab.texts(css("{passage} .gapped b"))[0], noun)
}

fn written_in(tab: BrowserTab, passage: Str) -> Text {
  tab.texts(css("{passage} .gapped .article"))[0].replace("–", "nothing")
}

fn check_rewrite(tab: BrowserTab, passage: Str, noun: Str, expected: [Text]) {
  retold = opinion_in(tab, ".retold", noun).answers
  expect opinion_in(tab, ".told", noun).answers == expected and retold != expected
  expect expected.has(written_in(tab, ".told")) and retold.has(written_in(tab, ".retold"))
  expect tab.texts(css(".told .gapped b")) == tab.texts(css(".retold .gapped b"))

  written = written_in(tab, passage)
  expect written_in(tab, ".told") == written and written_in(tab, ".retold") != written
  if passage == ".notebook" { expect not retold.has(written) }
  if tab.count(css(".revisit .done")) > 0 {
    first = written_in(tab, ".revisit .done")
    expect first != written and retold.has(first)
  }
}

// Answers the gap that's on the page, and any question about it, and stops short of "Next".
fn play_gap(tab: BrowserTab, edit rng: Rng, edit book: Markbook, passage: Str) -> Mark {
  noun = tab.texts(css(".word-card b"))[0]
  opinion = opinion_in(tab, passage, noun)
  options: List<Text> = if rng.chance(0.5) {
    opinion.answers
  } else {
    ["a", "an", "the", "nothing"]
  }

  choice = options[rng.below(options.size)]
  tab.click(choice)

  mark = opinion.mark(choice)
  book.add_answer(choice, mark)
  expect (tab.count(css(".reply")) > 0) == (mark == :miss)
  if mark == :miss {
    expect tab.texts(css(".refused")) == [choice]
    expect coach_says(tab)[1] == opinion.question(choice).0
    reply = rng.chance(0.5)
    tab.click(if reply { "Yes" } else { "No" })
    finding = opinion.finding(choice, reply)
    book.findings.push(finding)
    expect coach_says(tab)[0] == finding.words
    check_rewrite(tab, passage, noun, opinion.answers)
  } else {
    expect tab.texts(css(".accepted")) == opinion.answers
    expect coach_says(tab)[0].starts_with(if mark == :right { "Yes!" } else { "Nearly!" })
    if mark == :right { expect written_in(tab, passage) == choice }
  }

  expect tab.texts(css(".skill .figure")) == book.scores()
  mark
}

fn play_story(tab: BrowserTab, edit rng: Rng, edit book: Markbook) {
  var marks = List<Mark>()
  while tab.count(css(".story-end")) == 0 {
    marks.push(play_gap(tab, edit rng, edit book, ".notebook"))
    tab.click("Next")
  }

  expect tab.texts(css(".result .english"))[0]
    == "{marks.count(mark => mark == :right)} of {marks.size} right first time."
  tab.click("Progress")
  expect tab.texts(css(".cause b")) == book.causes()
  tab.click("Story")
  tab.click("Go on")
}

test "for two days, the page marks, asks and scores just as a reader of the screen would" {
  set_time_limit(5m)
  var rng = random.new(each(1, 2)), book = Markbook {}
  tab = open_tab("/")
  while not tab.is_visible("Day 3") {
    play_story(tab, edit rng, edit book)
    while tab.count(css(".revisit")) > 0 {
      _ = play_gap(tab, edit rng, edit book, ".revisit .current")
      tab.click("Next")
    }
  }

  expect Finding.all.all(finding => book.findings.has(finding))
  expect book.sound.has(true) and book.sound.has(false)
}
