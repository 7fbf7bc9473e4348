import test_tabs { BrowserTab, css, open_tab, role }
import ./pupil { scores }
import ./rules/experiment { experiment, starts_for, words_to_try }
import ./stories { expect_reader_agrees }

with test_tabs

fn after(tab: BrowserTab, opening: Str) -> Text {
  tab.click(role(:button, opening))
  tab.texts(css(".opening .gapped")).join("")
}

test "the article follows the opening that she picks" {
  tab = open_tab("/")
  tab.click("Try it")
  expect after(tab, "Olia is in the street.") == "Olia takes a photo of a clock."
  expect after(tab, "Olia is in the kitchen.") == "Olia takes a photo of the clock."
  expect after(tab, "Olia sees a dog.") == "Olia takes a photo of a clock."
  expect after(tab, "Olia sees a clock.") == "Olia takes a photo of the clock."

  tab.click("window")
  expect tab.count(css(".also")) == 0
  expect after(tab, "Olia is in the kitchen.") == "Olia takes a photo of the window."
  expect tab.texts(css(".also")) == ["Both are right here: a / the"]

  tab.click("Story")
  expect scores(tab) == ["No answers yet", "No answers yet"]
}

test "three of a thing becomes some, on switching to a word that isn't counted" {
  tab = open_tab("/")
  tab.click("Try it")
  expect after(tab, "Olia sees three clocks.") == "Olia takes a photo of a clock."
  tab.click("money")
  expect tab.texts(css(".opening li"))
    == ["Olia sees some money.", "Olia takes a photo of the money."]
  expect tab.count(css(".starts button")) == 4
}

test "one of three cakes is a cake, though nothing is right too" {
  tab = open_tab("/")
  tab.click("Try it")
  tab.click("cake")
  expect after(tab, "Olia sees three cakes.") == "Olia takes a photo of a cake."
  expect tab.texts(css(".also")) == ["Both are right here: a / nothing"]
  expect after(tab, "Olia is in the street.") == "Olia takes a photo of – cake."
}

fn try_word(word: Str) -> BrowserTab {
  tab = open_tab("/")
  tab.click("Try it")
  tab.click(word)
  tab
}

test "apples are the apples after some or three, and not after one" {
  tab = try_word("apples")
  expect after(tab, "Olia sees an apple.") == "Olia takes a photo of – apples."
  expect tab.texts(css(".sketch")) == ["🍎"]
  expect after(tab, "Olia sees three apples.") == "Olia takes a photo of the apples."
  expect after(tab, "Olia sees some apples.") == "Olia takes a photo of the apples."
  expect tab.texts(css(".sketch")) == ["🍎🍎🍎"]

  tab.click("apple")
  expect tab.texts(css(".opening li"))
    == ["Olia sees some apples.", "Olia takes a photo of an apple."]
  expect tab.texts(css(".result p .english"))
    == ["It’s one of several, and we don’t know which: “a” or “an”."]
}

test "windows have no article in the street, and are the windows in the kitchen, or just windows" {
  tab = try_word("windows")
  expect after(tab, "Olia is in the street.") == "Olia takes a photo of – windows."
  expect tab.count(css(".also")) == 0
  expect after(tab, "Olia is in the kitchen.") == "Olia takes a photo of the windows."
  expect tab.texts(css(".also")) == ["Both are right here: the / nothing"]
}

test "scissors are never one or three, even on switching to them from such an opening" {
  tab = try_word("apple")
  _ = after(tab, each("Olia sees an apple.", "Olia sees three apples."))
  tab.click("scissors")
  expect tab.texts(css(".opening li"))
    == ["Olia sees some scissors.", "Olia takes a photo of the scissors."]
  expect tab.texts(css(".starts button")) == [
    "Olia is in the street.",
    "Olia is in the kitchen.",
    "Olia sees a dog.",
    "Olia sees some scissors.",
  ]

  tab.click("clock")
  expect tab.texts(css(".opening li"))[0] == "Olia sees a clock."
}

test "the reader accepts the same articles as the page, for every word after every opening" {
  word = each(words_to_try)
  for start in starts_for(word) { expect_reader_agrees(experiment(word, start)) }
}

fn reason(tab: BrowserTab) -> Text { tab.texts(css(".result p .english")).join("") }

test "the sun is the only one, until a planet has three or the story brings one in" {
  tab = try_word("sun")
  expect after(tab, "Olia is in the street.") == "Olia takes a photo of the sun."
  expect reason(tab) == "There is only one sun here: “the”."
  expect after(tab, "Olia is on a planet with three suns.") == "Olia takes a photo of a sun."
  expect after(tab, "Olia is on a planet with a sun.") == "Olia takes a photo of the sun."
  expect reason(tab) == "We already know this sun: “the”."
}

test "milk is never three, is usual in the kitchen, and takes only the after a mention" {
  tab = try_word("milk")
  openings = tab.texts(css(".starts button"))
  expect openings.size == 4 and not openings.any(opening => opening.contains("three"))
  expect after(tab, "Olia is in the street.") == "Olia takes a photo of – milk."
  expect tab.count(css(".also")) == 0
  expect after(tab, "Olia is in the kitchen.") == "Olia takes a photo of the milk."
  expect tab.texts(css(".also")) == ["Both are right here: the / nothing"]
  expect after(tab, "Olia sees some milk.") == "Olia takes a photo of the milk."
  expect tab.count(css(".also")) == 0
}
