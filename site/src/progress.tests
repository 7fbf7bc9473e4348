import test_tabs { BrowserTab, css, open_tab }
import ./pupil { answer, miss, story }

with test_tabs

fn scores(tab: BrowserTab) -> List<Text> { tab.texts(css(".skill .figure")) }

fn bars(tab: BrowserTab) -> List<Text> { tab.texts(css(".cause b")) }

test "meaning and sound are scored apart" {
  tab = open_tab("/")
  expect scores(tab) == ["No answers yet", "No answers yet"]
  answer(tab, ["a"])
  expect scores(tab) == ["1 of 1 right", "0 of 1 right"]
  miss(tab, "an", "No")
  expect scores(tab) == ["1 of 2 right", "0 of 1 right"]
  answer(tab, ["nothing", "the", "a"])
  expect scores(tab) == ["4 of 5 right", "1 of 2 right"]
  expect tab.attribute(css(".skill.article-the .bar div"), "style")?.contains("80%") == true
}

test "the progress screen counts each cause, and lists what will come back" {
  tab = open_tab("/")
  miss(tab, "the", "Yes")
  miss(tab, "a", "No")
  miss(tab, "a", "Yes")
  answer(tab, ["the"])
  tab.click("Progress")
  expect bars(tab) == ["1", "2", "0"]
  expect tab.count(css(`.cause .bar div[style*="66%"]`)) == 1
  expect tab.texts(css(".totals")) == ["3 waiting, 0 learned"]
  expect tab.texts(css(".cards .sentence")) == [
    "Olia washes ___ apple.",
    "Olia puts ___ apple in her lunch box.",
    "Olia finds ___ money under a napkin.",
  ]
}

test "starting over asks first" {
  tab = open_tab("/")
  miss(tab, "the", "No")
  tab.click("Progress")
  tab.click("Start over")
  tab.click("Cancel")
  expect bars(tab) == ["0", "0", "1"]

  tab.click("Start over")
  tab.click("Erase")
  expect bars(tab) == ["0", "0", "0"] and tab.is_visible("0 waiting, 0 learned")
  tab.click("Story")
  expect story(tab).size == 2
}

test "a damaged save starts the first story" {
  tab = open_tab("/")
  answer(tab, ["an"])
  saved = tab.stored(:local, "drill") else panic("nothing was saved")
  tab.store(:local, "drill", saved.replace(`"right":1`, `"right":7`))
  tab.reload()
  expect story(tab).size == 2
}

test "the drill goes on when nothing can be saved" {
  tab = open_tab("/")
  tab.set_storage_full(true)
  answer(tab, ["an", "the"])
  expect scores(tab)[0] == "2 of 2 right"
}
