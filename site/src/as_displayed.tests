// Checks what the page shows against the reader in reader.tests, and the record in markbook.tests.
import random { Rng }
import test_tabs { BrowserTab, css, open_tab }
import ./markbook { Markbook, Pair, places }
import ./pupil { coach_says, scores }
import ./reader { Finding, Mark, Opinion, a_or_an, is_a_or_an, opinion_of }

with test_tabs

fn opinion_in(tab: BrowserTab, passage: Str, noun: Str) -> Opinion {
  opinion_of(tab.texts(css("{passage} li")), tab.texts(css("{passage} .gapped b"))[0], noun)
}

fn written_in(tab: BrowserTab, passage: Str) -> Text {
  tab.texts(css("{passage} .gapped .article"))[0].replace("–", "nothing")
}

fn check_rewrite(tab: BrowserTab, passage: Str, noun: Str, expected: [Text]) {
  retold = opinion_in(tab, ".retold", noun).answers
  expect opinion_in(tab, ".told", noun).answers == expected and retold != expected
  expect expected.has(written_in(tab, ".told")) and retold.has(written_in(tab, ".retold"))
  expect tab.texts(css(".told .gapped b")) == tab.texts(css(".retold .gapped b"))

  written = written_in(tab, passage)
  expect written_in(tab, ".told") == written and written_in(tab, ".retold") != written
  if passage == ".notebook" { expect not retold.has(written) }
  if tab.count(css(".revisit .done")) > 0 {
    first = written_in(tab, ".revisit .done")
    expect first != written and retold.has(first)
  }
}

fn check_sound_tip(tab: BrowserTab, passage: Str) {
  phrase = tab.texts(css("{passage} .gapped b"))[0]
  tip = coach_says(tab).last() else panic("the coach says nothing")
  expect tip.starts_with("“{phrase.cut(' ').0}") and tip.contains("we say “{a_or_an(phrase)}”")
  expect written_in(tab, passage) == a_or_an(phrase)
}

// `care` is how often she thinks about a gap, where she'd otherwise guess. `restlessness` is how
// often she presses a place, whenever she could.
data Pupil { rng: Rng, care: F64, restlessness: F64 = 0.0 }

fn presses_a_place(tab: BrowserTab, edit pupil: Pupil, edit book: Markbook) -> Bool {
  if pupil.restlessness == 0.0 or not pupil.rng.chance(pupil.restlessness) { return false }
  place = pupil.rng.below(places.size)
  book.pressed = place
  tab.click(places[place])
  expect scores(tab) == book.scores()
  true
}

// Presses this button, or else a place.
fn move_on(tab: BrowserTab, edit pupil: Pupil, edit book: Markbook, label: Str) {
  if not presses_a_place(tab, edit pupil, edit book) { tab.click(label) }
}

// Answers the gap that's on the page, and any question about it, and stops short of "Next".
fn play_gap(tab: BrowserTab, edit pupil: Pupil, edit book: Markbook, passage: Str) -> Mark {
  noun = tab.texts(css(".word-card b"))[0]
  opinion = opinion_in(tab, passage, noun)
  options: List<Text> = if pupil.rng.chance(pupil.care) {
    opinion.answers
  } else {
    ["a", "an", "the", "nothing"]
  }

  choice = options[pupil.rng.below(options.size)]
  tab.click(choice)

  mark = opinion.mark(choice)
  book.add_answer(choice, mark)
  expect (tab.count(css(".reply")) > 0) == (mark == :miss)
  if mark == :miss {
    _ = presses_a_place(tab, edit pupil, edit book)
    expect tab.texts(css(".refused")) == [choice]
    expect coach_says(tab)[1] == opinion.question(choice).0
    reply = pupil.rng.chance(0.5)
    tab.click(if reply { "Yes" } else { "No" })
    finding = opinion.finding(choice, reply)
    book.findings.push(finding)
    expect coach_says(tab)[0] == finding.words
    expect coach_says(tab)[1].starts_with(opinion.fact(choice))
    expect coach_says(tab)[2..] == opinion.further_facts(choice, reply)
    check_rewrite(tab, passage, noun, opinion.answers)
  } else {
    expect tab.texts(css(".accepted")) == opinion.answers
    expect coach_says(tab)[0].starts_with(if mark == :right { "Yes!" } else { "Nearly!" })
    if mark == :right { expect written_in(tab, passage) == choice }
    if is_a_or_an(choice) { check_sound_tip(tab, passage) }
  }

  expect scores(tab) == book.scores()
  mark
}

fn opening_in(tab: BrowserTab, passage: Str) -> List<Text> {
  tab.texts(css("{passage} li:not(.gapped)"))
}

fn check_progress(tab: BrowserTab, book: Markbook) {
  tab.click("Progress")
  expect tab.texts(css(".cause b")) == book.causes()
  expect tab.texts(css(".totals")) == ["{book.waiting.size} waiting, {book.learned} learned"]
  expect tab.texts(css(".cards .sentence"))
    == book.waiting.map(entry => entry.pair.sentence.replace("?", "___"))
  expect tab.texts(css(".cards .badge")) == book.waiting.map(entry => "{entry.passes} of 2")
  tab.click("Story")
}

fn play_story(tab: BrowserTab, edit pupil: Pupil, edit book: Markbook) {
  var marks = List<Mark>(), so_far = List<Text>()
  expect tab.texts(css(".trail b")) == ["Day {book.day}"]
  expect tab.name_of(css(".trail [aria-current]")) == places[book.place]
  expect tab.count(css(".trail .past")) == book.place
  expect opening_in(tab, ".notebook")[0].contains(book.child())
  expect tab.count(css(".notebook .article")) == 0
  while tab.count(css(".story-end")) == 0 {
    if presses_a_place(tab, edit pupil, edit book) { return }

    // Every earlier line is still there, with the article that was written in it.
    (opening, sentence) = (opening_in(tab, ".notebook"), tab.texts(css(".notebook .gapped"))[0])
    expect opening.size >= so_far.size and opening[..so_far.size] == so_far
    marked = play_gap(tab, edit pupil, edit book, ".notebook")
    if marked == :miss {
      book.add_miss_in_story(Pair {
        sentence,
        told: opening_in(tab, ".told"),
        retold: opening_in(tab, ".retold"),
      })
    }

    book.end_break()
    marks.push(marked)
    so_far = opening + [sentence.replace("?", tab.texts(css(".notebook .gapped .article"))[0])]
    move_on(tab, edit pupil, edit book, "Next")
    if book.pressed is not none { return }
  }

  expect tab.texts(css(".result .english"))[0]
    == "{marks.count(mark => mark == :right)} of {marks.size} right first time."
  check_progress(tab, book)
  move_on(tab, edit pupil, edit book, "Go on")
}

fn play_revisit(tab: BrowserTab, edit pupil: Pupil, edit book: Markbook, pair: Pair) {
  expect tab.texts(css(".revisit .gapped")) == [pair.sentence, pair.sentence]
  sides = if opening_in(tab, ".revisit .current") == pair.told {
    [pair.told, pair.retold]
  } else {
    [pair.retold, pair.told]
  }

  for opening in sides {
    _ = presses_a_place(tab, edit pupil, edit book)
    expect opening_in(tab, ".revisit .current") == opening
    mark = play_gap(tab, edit pupil, edit book, ".revisit .current")
    move_on(tab, edit pupil, edit book, "Next")
    if mark == :miss { return book.add_miss(pair) }
  }

  book.add_pass(pair)
}

fn play_break(tab: BrowserTab, edit pupil: Pupil, edit book: Markbook) {
  loop {
    pair = book.bring_back() else break
    play_revisit(tab, edit pupil, edit book, pair)
  }

  expect tab.count(css(".revisit")) == 0
  book.begin_story()
}

test "for two days, the page does just what a reader of the screen would" {
  set_time_limit(5m)
  (seed, care) = each((1, 0.5), (2, 0.5), (3, 0.85))
  var pupil = Pupil { rng: random.new(seed), care }, book = Markbook {}
  var has_held_back = false, has_waited = false
  tab = open_tab("/")
  while not tab.is_visible("Day 3") {
    play_story(tab, edit pupil, edit book)
    play_break(tab, edit pupil, edit book)
    if not book.due().is_empty() {
      has_held_back = true
    } else if not book.waiting.is_empty() {
      has_waited = true
    }
  }

  // A guesser has more due than a break has room for, and a careful pupil has to wait for hers.
  check_progress(tab, book)
  expect book.learned > 0 and book.sound.has(true) and book.sound.has(false)
  expect if care == 0.5 {
    has_held_back and Finding.all.all(finding => book.findings.has(finding))
  } else {
    has_waited
  }
}

test "a pupil who presses places at any moment gets just the questions, pairs and stories she should" {
  set_time_limit(5m)
  (seed, restlessness) = each((1, 0.06), (2, 0.3))
  var pupil = Pupil { rng: random.new(seed), care: 0.5, restlessness }, book = Markbook {}
  var has_put_off_a_place = false
  tab = open_tab("/")
  while book.meaning.size < 70 {
    play_story(tab, edit pupil, edit book)
    if book.pressed is not none and tab.count(css(".revisit")) > 0 { has_put_off_a_place = true }
    play_break(tab, edit pupil, edit book)
  }

  check_progress(tab, book)
  expect has_put_off_a_place
}
