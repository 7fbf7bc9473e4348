// A second opinion on the page, which has only the words on the screen to go by. It follows the
// README's rules, and shares no code or word list with the page.

const uncountable = "bread broccoli cardboard glitter homework honey jewellery milk money music "
  + "oil paint popcorn porridge rice rubbish salt spaghetti wood wool"

const portions = "borshch cake chocolate ice_cream juice pizza tea"

const unlike_their_letter =
  "European honest hourglass MP3 one-pound UFO Ukrainian ukulele unicorn " + "uniform useful X-ray"

// Each place, with what it has one of and what it usually has.
const places: List<(Text, Text, Text)> = [
  ("kitchen", "door clock", "window milk honey"),
  ("street", "", "bus"),
  ("classroom", "door clock teacher", "window"),
  ("canteen", "clock head_teacher", "cook salt bread"),
  ("playground", "head_teacher", "slide rubbish"),
  ("bedroom", "door", "window lamp"),
]

fn is_among(word: Str, list: Str) -> Bool { " {list} ".contains(" {word.replace(" ", "_")} ") }

fn a_or_an(phrase: Str) -> Str {
  word = phrase.cut(' ').0
  if "aeiouAEIOU".has(word[0]) != is_among(word, unlike_their_letter) { "an" } else { "a" }
}

// In these, "orange" is a colour and not a fruit.
fn without_colours(text: Str) -> Text {
  text
    .replace("orange scarf", "scarf")
    .replace("orange crayon", "crayon")
    .replace("orange frisbee", "frisbee")
}

pub type Situation = new | mentioned | among_three | only_one | usual

fn situation_after(opening: Str, noun: Str) -> Situation {
  if opening.contains(" {noun} ") or opening.contains(" {noun}.") { return :mentioned }

  // The last letter may change in the plural.
  if opening.contains("three {noun[..noun.size - 1]}") { return :among_three }
  if noun == "sun" or noun == "moon" { return :only_one }
  for (place, only_one, usual) in places {
    if not opening.contains("the {place}.") { continue }
    if is_among(noun, only_one) { return :only_one }
    if is_among(noun, usual) { return :usual }
  }

  :new
}

// What the reader makes of a gap.
pub data Opinion { noun: Text, situation: Situation, answers: List<Text> }

// The last of the lines has the gap.
pub fn opinion_of(lines: [Text], phrase: Str, noun: Str) -> Opinion {
  (opening, sentence) = (without_colours(lines[..lines.size - 1].join(" ")), lines[lines.size - 1])
  is_stuff = is_among(noun, uncountable) or is_among(noun, portions)
  is_partial =
    sentence.contains(" spills ") or sentence.contains(" sticks ") or sentence.contains(" eats ")
  a: List<Text> = if is_among(noun, uncountable) { [] } else { [a_or_an(phrase)] }
  nothing: List<Text> = if is_stuff { ["nothing"] } else { [] }

  situation = situation_after(opening, noun)
  answers: List<Text> = match situation {
    :mentioned if is_partial => ["the"] + nothing
    :mentioned | :only_one => ["the"]
    :usual => a + ["the"] + nothing
    :new | :among_three => a + nothing
  }

  Opinion { noun, situation, answers }
}
