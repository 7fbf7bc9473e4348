// Ways for a page test to act as a pupil, and to read what she sees.
import json
import test_tabs { BrowserTab, css, open_blank_tab, open_tab, role, wait }
import ./rules/drill { Drill }

pub fn open_saved(saved: Str) -> BrowserTab {
  tab = open_blank_tab()
  tab.store(:local, "drill", saved)
  tab.visit("/")
  tab
}

pub fn open_at(drill: Drill) -> BrowserTab { open_saved(json.encode(drill)) }

pub fn open_phone(width: Int, height: Int) -> BrowserTab {
  tab = open_tab("/")
  tab.resize(width, height)
  tab.reload()
  wait(1s)
  tab
}

pub fn saved_text(tab: BrowserTab) -> Text {
  tab.stored(:local, "drill") else panic("nothing was saved")
}

pub fn saved(tab: BrowserTab) -> Drill { json.decode<Drill>(saved_text(tab)) }

// Answers rightly, away from the page, as far as the first new gap that's wanted.
pub fn play_until(take drill: Drill, is_wanted: fn(Drill) -> Bool) -> Drill {
  for seed in 0..100_000 {
    if drill.phase == :choosing and is_wanted(drill) { return drill }
    drill.choose(drill.puzzle().best_answer())
    drill.go_on(seed)
  }

  panic("that gap never came")
}

// The gap's sentence and the line above it, as the page shows them before she answers.
pub fn last_lines(drill: Drill) -> Text {
  (opening, gap) = (drill.puzzle().opening, drill.puzzle().gap)
  "{opening[opening.size - 1].text()} {gap.frame.before}? {gap.phrase.text()}{gap.frame.after}"
}

pub fn story(tab: BrowserTab) -> List<Text> { tab.texts(css(".notebook li")) }

pub fn coach_says(tab: BrowserTab) -> List<Text> { tab.texts(css(".response .note .english")) }

// What's written in the gaps in this part of the page.
pub fn articles(tab: BrowserTab, part: Str) -> List<Text> {
  tab.texts(css("{part} .gapped .article"))
}

// For meaning, and then for sound.
pub fn scores(tab: BrowserTab) -> List<Text> { tab.texts(css(".skill .figure")) }

// Gives each answer in turn, all of which have to be accepted.
pub fn answer(tab: BrowserTab, choices: [Str]) {
  for choice in choices {
    tab.click(choice)
    tab.click("Next")
  }
}

// Touches each button in turn, and lets the page settle.
pub fn tap(tab: BrowserTab, labels: [Str]) {
  for label in labels {
    tab.tap(label)
    wait(1s)
  }
}

// Chooses wrongly, gives this reply to the question, and moves on.
pub fn miss(tab: BrowserTab, choice: Str, reply: Str) {
  tab.click(choice)
  tab.click(reply)
  tab.click("Next")
}

// Takes one step, whatever the page is showing, always choosing "the".
pub fn muddle_on(tab: BrowserTab) {
  for label in ["Go on", "Next", "Yes", "the"] {
    if tab.count(role(:button, label)) == 1 { return tab.click(label) }
  }
}

pub fn muddle_until(tab: BrowserTab, target: Str) {
  muddle_on(tab)
  while tab.count(target) == 0 { muddle_on(tab) }
}
