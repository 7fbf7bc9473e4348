// The Words screen.
import test_tabs { css, open_tab, wait }

with test_tabs

// The cells of every row that's found.
fn search(words: Str) -> Text {
  tab = open_tab("/")
  tab.click("Words")
  tab.type(css("input[type=search]"), words)
  wait(1s)
  tab.texts(css("tbody td")).join("|")
}

test "the word list gives each word's kind, listed sound and plural" {
  expect search("hour")
    == "hourglass|пісковий годинник|countable|/aʊ/ vowel|an hourglass|hourglasses — піскові годинники"
  expect search("useful") == "useful|корисний|adjective|/j/ consonant|a useful …|"
}

test "Words gives plurals with no -s, and words that have no singular" {
  expect search("mice") == "mouse|миша|countable|/m/ consonant|a mouse|mice — миші"
  expect search("trousers") == "trousers|штани|always plural|/t/ consonant|trousers|"
}

test "food in portions is listed both ways, and the sun is found by its Ukrainian" {
  expect search("pizza") == "pizza|піца|either way|/p/ consonant|a pizza, pizza|"
  expect search("сонце") == "sun|сонце|only one|/s/ consonant|the sun|suns — сонця"
}
