// Ways for a page test to act as a pupil, and to read what she sees.
import test_tabs { BrowserTab, css }

pub fn story(tab: BrowserTab) -> List<Text> { tab.texts(css(".notebook li")) }

pub fn coach_says(tab: BrowserTab) -> List<Text> { tab.texts(css(".response .note .english")) }

// Gives each answer in turn, all of which have to be accepted.
pub fn answer(tab: BrowserTab, choices: [Str]) {
  for choice in choices {
    tab.click(choice)
    tab.click("Next")
  }
}

// Chooses wrongly, gives this reply to the question, and moves on.
pub fn miss(tab: BrowserTab, choice: Str, reply: Str) {
  tab.click(choice)
  tab.click(reply)
  tab.click("Next")
}
