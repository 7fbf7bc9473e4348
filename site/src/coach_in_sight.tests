// Where the page scrolls to after an answer or a reply. These run in Chromium.
import test_tabs { BrowserTab, css, open_tab, wait }
import ./pupil { coach_says, story }

with test_tabs

fn open_phone(width: Int, height: Int) -> BrowserTab {
  tab = open_tab("/")
  tab.resize(width, height)
  tab.reload()
  wait(1s)
  tab
}

fn tap(tab: BrowserTab, labels: [Str]) {
  for label in labels {
    tab.tap(label)
    wait(1s)
  }
}

const first_line = ".note > :first-child"

fn expect_in_sight(tab: BrowserTab, selector: Str, height: Int) {
  box = tab.bounding_box(css(selector))
  expect box.y >= 0.0 and box.y + box.height <= F64(height)
}

test "after a apple on a small phone, Nearly is in sight, and Enter presses Next" {
  (width, height) = each((320, 640), (320, 568), (740, 330))
  tab = open_phone(width, height)
  tap(tab, ["a"])
  expect coach_says(tab)[0].starts_with("Nearly!")
  expect_in_sight(tab, first_line, height)
  if height == 640 {
    for part in [".response", ".next"] { expect_in_sight(tab, part, height) }
  }

  tab.press("enter")
  expect story(tab).last() == "Olia puts ? apple in her lunch box."
}

test "the sentence about money is in sight with its question, and then so is the finding" {
  tab = open_phone(360, 640)
  tap(tab, ["an", "Next", "the", "Next", "the"])
  expect story(tab).last() == "Olia finds the ? money under a napkin."
  for part in ["#gap", ".note", ".replies"] { expect_in_sight(tab, part, 640) }
  tap(tab, ["Yes"])
  expect coach_says(tab)[0] == "It was the situation."
  expect_in_sight(tab, first_line, 640)
}
