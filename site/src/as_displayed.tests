// A second opinion on every answer, which has only the words on the screen to go by. It shares no
// code or word list with the page.
import random
import test_tabs { BrowserTab, css, open_tab }

with test_tabs

const uncountable = "bread broccoli cardboard glitter homework honey jewellery milk money music "
  + "oil paint popcorn porridge rice rubbish salt spaghetti wood wool"

const portions = "borshch cake chocolate ice_cream juice pizza tea"

const unlike_their_letter =
  "European honest hourglass MP3 one-pound UFO Ukrainian ukulele unicorn " + "uniform useful X-ray"

// Each place, with what it has one of and what it usually has.
const places: List<(Text, Text, Text)> = [
  ("kitchen", "door clock", "window milk honey"),
  ("street", "", "bus"),
  ("classroom", "door clock teacher", "window"),
  ("canteen", "clock head_teacher", "cook salt bread"),
  ("playground", "head_teacher", "slide rubbish"),
  ("bedroom", "door", "window lamp"),
]

fn is_among(word: Str, list: Str) -> Bool { " {list} ".contains(" {word.replace(" ", "_")} ") }

fn a_or_an(phrase: Str) -> Str {
  word = phrase.cut(' ').0
  if "aeiouAEIOU".has(word[0]) != is_among(word, unlike_their_letter) { "an" } else { "a" }
}

// In these, "orange" is a colour and not a fruit.
fn without_colours(text: Str) -> Text {
  text
    .replace("orange scarf", "scarf")
    .replace("orange crayon", "crayon")
    .replace("orange frisbee", "frisbee")
}

fn natural_answers(lines: [Text], phrase: Str, noun: Str) -> List<Text> {
  (opening, sentence) = (without_colours(lines[..lines.size - 1].join(" ")), lines[lines.size - 1])
  is_stuff = is_among(noun, uncountable) or is_among(noun, portions)
  a: List<Text> = if is_among(noun, uncountable) { [] } else { [a_or_an(phrase)] }
  nothing: List<Text> = if is_stuff { ["nothing"] } else { [] }

  if opening.contains(" {noun} ") or opening.contains(" {noun}.") {
    is_partial =
      sentence.contains(" spills ") or sentence.contains(" sticks ") or sentence.contains(" eats ")
    return if is_partial { ["the"] + nothing } else { ["the"] }
  }

  // The last letter may change in the plural.
  if opening.contains("three {noun[..noun.size - 1]}") { return a + nothing }
  if noun == "sun" or noun == "moon" { return ["the"] }
  for (place, only_one, usual) in places {
    if not opening.contains("the {place}.") { continue }
    if is_among(noun, only_one) { return ["the"] }
    if is_among(noun, usual) { return a + ["the"] + nothing }
  }

  a + nothing
}

fn expected_in(tab: BrowserTab, passage: Str, noun: Str) -> List<Text> {
  natural_answers(tab.texts(css("{passage} li")), tab.texts(css("{passage} .gapped b"))[0], noun)
}

fn written_in(tab: BrowserTab, passage: Str) -> Text {
  tab.texts(css("{passage} .gapped .article"))[0].replace("–", "nothing")
}

fn check_rewrite(tab: BrowserTab, passage: Str, noun: Str, expected: [Text]) {
  retold = expected_in(tab, ".retold", noun)
  expect expected_in(tab, ".told", noun) == expected and retold != expected
  expect expected.has(written_in(tab, ".told")) and retold.has(written_in(tab, ".retold"))
  expect tab.texts(css(".told .gapped b")) == tab.texts(css(".retold .gapped b"))

  written = written_in(tab, passage)
  expect written_in(tab, ".told") == written and written_in(tab, ".retold") != written
  if passage == ".notebook" { expect not retold.has(written) }
  if tab.count(css(".revisit .done")) > 0 {
    first = written_in(tab, ".revisit .done")
    expect first != written and retold.has(first)
  }
}

test "for two days, each gap accepts just what a reader of the screen would" {
  set_time_limit(120s)
  var rng = random.new(each(1, 2))
  tab = open_tab("/")
  while not tab.is_visible("Day 3") {
    passage = if tab.count(css(".revisit")) > 0 { ".revisit .current" } else { ".notebook" }
    noun = tab.texts(css(".word-card b"))[0]
    expected = expected_in(tab, passage, noun)
    options: List<Text> = if rng.chance(0.5) { expected } else { ["a", "an", "the", "nothing"] }
    tab.click(options[rng.below(options.size)])

    if tab.count(css(".reply")) > 0 {
      expect not expected.has(tab.texts(css(".refused"))[0])
      tab.click(if rng.chance(0.5) { "Yes" } else { "No" })
      check_rewrite(tab, passage, noun, expected)
    } else {
      expect tab.texts(css(".accepted")) == expected
    }

    tab.click("Next")
    if tab.count(css(".story-end")) > 0 { tab.click("Go on") }
  }
}
