// What a press does when the save isn't what the page is showing.
import json
import test_tabs { css, open_tab }
import ./pupil { answer, play_until, story }
import ./rules/drill { Drill }

with test_tabs

test "a tab that has fallen behind doesn't mark her answer against a gap that she hasn't seen" {
  tab = open_tab("/")
  answer(tab, ["an"])
  further_on = play_until(Drill(), drill => drill.puzzle().noun() == :uniform)
  tab.store(:local, "drill", json.encode(further_on), is_heard: false)
  expect story(tab).last() == "Olia puts ? apple in her lunch box."

  tab.click("the")
  expect story(tab).last() == "Olia finds ? uniform on her chair."
  expect tab.texts(css(".skill .figure"))[0] == "4 of 4 right"
}
