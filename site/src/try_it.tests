import test_tabs { BrowserTab, css, open_tab, role }

with test_tabs

fn after(tab: BrowserTab, opening: Str) -> Text {
  tab.click(role(:button, opening))
  tab.texts(css(".opening .gapped")).join("")
}

test "the article follows the opening that she picks" {
  tab = open_tab("/")
  tab.click("Try it")
  expect after(tab, "Olia is in the street.") == "Olia takes a photo of a clock."
  expect after(tab, "Olia is in the kitchen.") == "Olia takes a photo of the clock."
  expect after(tab, "Olia sees a dog.") == "Olia takes a photo of a clock."
  expect after(tab, "Olia sees a clock.") == "Olia takes a photo of the clock."

  tab.click("window")
  expect tab.count(css(".also")) == 0
  expect after(tab, "Olia is in the kitchen.") == "Olia takes a photo of the window."
  expect tab.texts(css(".also")) == ["Both are right here: a / the"]

  tab.click("Story")
  expect tab.texts(css(".skill .figure")) == ["No answers yet", "No answers yet"]
}

test "three of a thing becomes some, on switching to a word that isn't counted" {
  tab = open_tab("/")
  tab.click("Try it")
  expect after(tab, "Olia sees three clocks.") == "Olia takes a photo of a clock."
  tab.click("money")
  expect tab.texts(css(".opening li"))
    == ["Olia sees some money.", "Olia takes a photo of the money."]
  expect tab.count(css(".starts button")) == 4
}

test "one of three cakes is a cake, though nothing is right too" {
  tab = open_tab("/")
  tab.click("Try it")
  tab.click("cake")
  expect after(tab, "Olia sees three cakes.") == "Olia takes a photo of a cake."
  expect tab.texts(css(".also")) == ["Both are right here: a / nothing"]
  expect after(tab, "Olia is in the street.") == "Olia takes a photo of – cake."
}
