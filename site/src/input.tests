// The keys, double clicks, the pointer and the focus.
import test_tabs { becomes_true, css, open_tab, role, wait }
import ./pupil { answer, coach_says, miss, open_phone, scores, story, tap }

with test_tabs

test "a story can be played from the keyboard" {
  tab = open_tab("/")
  for key in ["2", "enter", "1", "n"] { tab.press(key) }
  expect coach_says(tab)[0] == "It was the situation."
  for key in ["enter", "4", "enter", "3"] { tab.press(key) }
  expect story(tab).last() == "Olia puts the money in her pocket."
  expect scores(tab)[0] == "3 of 4 right"
}

test "Y replies yes, and N replies no" {
  (key, finding) = each(("y", "It was the situation."), ("n", "It was the noun."))
  tab = open_tab("/")
  for pressed in ["2", "enter", "4", key] { tab.press(pressed) }
  expect coach_says(tab)[0] == finding
}

test "keys that don't belong to the moment do nothing" {
  tab = open_tab("/")
  for key in ["y", "enter", "3", "2", "enter"] { tab.press(key) }
  expect tab.is_visible("Has the story told us about this apple before?")
  expect scores(tab)[0] == "0 of 1 right"
}

test "keys don't answer a story that's out of sight" {
  tab = open_tab("/")
  tab.click("Try it")
  tab.press("2")
  tab.click("Story")
  expect scores(tab)[0] == "No answers yet"
}

test "holding Enter doesn't skip a rewrite" {
  tab = open_tab("/")
  tab.click("the")
  tab.focus("Yes")
  tab.key_down("enter")
  tab.key_repeat("enter")
  tab.key_up("enter")
  expect tab.count(css(".retold")) == 1
}

test "a double click counts once" {
  tab = open_tab("/")
  tab.double_click("an")
  expect scores(tab)[0] == "1 of 1 right"
  tab.double_click("Next")
  expect scores(tab)[0] == "1 of 1 right" and story(tab).size == 3
}

test "the second click of a double click doesn't answer a gap that has moved under it" {
  tab = open_tab("/")

  // At one of these heights or another, “Go on” is where the next gap's buttons will be.
  tab.resize(375, each(700, 745, 790))
  miss(tab, "the", "Yes")
  answer(tab, ["the", "nothing", "the", "a", "a", "a", "the"])
  wait(1s)
  tab.double_click("Go on")
  expect scores(tab)[0] == "7 of 8 right"
}

test "a button that rises under the pointer doesn't slip out from under it" {
  tab = open_tab("/")
  row = tab.bounding_box(css(".tiles"))
  for label in ["a", "an", "the", "nothing"] {
    resting = tab.bounding_box(role(:button, label))
    tab.hover(label)
    expect becomes_true(5s, () => tab.bounding_box(role(:button, label)).y == resting.y - 2.0)

    // This is just inside where its bottom edge was.
    tab.point_at(css(".tiles"), resting.x - row.x + resting.width / 2.0, row.height - 1.0)
    expect tab.texts(css(".tile:hover")) == [label]
  }
}

test "random clicks and keys break nothing" {
  set_time_limit(120s)
  open_tab("/").run_random_steps(80)
}

test "the coach doesn't take the focus from the tabs, as the arrow keys come back to the story" {
  tab = open_tab("/")
  for key in each("1", "3", "3 y").words() { tab.press(key) }
  tab.click("Try it")
  tab.press("left")
  wait(1s)
  expect tab.count(css(".note")) == 1 and tab.is_focused("Story")
}

test "the second click of a double click on Next doesn't answer the gap that comes under it" {
  tab = open_tab("/")
  tab.resize(360, 640)
  for choice in ["an", "the", "nothing", "the"] {
    tab.click(choice)
    wait(1s)
    tab.double_click("Next")
    wait(1s)
  }

  expect scores(tab)[0] == "4 of 4 right" and tab.is_enabled("the")
}

test "a double click on an answer doesn't press Yes, No or Next when they come under it" {
  tab = open_phone(360, 640)
  tap(tab, ["an", "Next", "the", "Next"])
  tab.double_click(each("a", "the", "nothing"))
  wait(1s)
  expect tab.count(css(".tile:disabled")) == 4
}
