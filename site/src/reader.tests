// A second opinion on the page, which has only the words on the screen to go by. It follows the
// README's rules, and shares no code or word list with the page.

const uncountable = "bread broccoli cardboard glitter homework honey jewellery milk money music "
  + "oil paint popcorn porridge rice rubbish salt spaghetti wood wool"

const portions = "borshch cake chocolate ice_cream juice pizza tea"

// Each singular with its plural, where that isn't made by adding -s.
const odd_plurals: List<(Text, Text)> = [
  ("atlas", "atlases"), ("bus", "buses"), ("dictionary", "dictionaries"), ("goose", "geese"),
  ("hourglass", "hourglasses"), ("mouse", "mice"), ("octopus", "octopuses"), ("scarf", "scarves"),
  ("strawberry", "strawberries"), ("teddy", "teddies"), ("tomato", "tomatoes"),
]

// These may take only some of the stuff, or of the things.
const verbs_like_spill = "eats shares spills sticks wipes"

// What these make is new, even if the story has told us about others like it.
const verbs_of_making = "bakes builds cooks draws knits makes paints writes"

const unlike_their_letter =
  "European honest hourglass MP3 one-pound UFO Ukrainian ukulele unicorn " + "uniform useful X-ray"

// Each place, with what it has one of and what it usually has.
const places: List<(Text, Text, Text)> = [
  ("kitchen", "door clock", "window milk honey cup fork spoon"),
  ("street", "", "bus"),
  ("classroom", "door clock teacher", "window"),
  ("canteen", "clock head_teacher", "cook salt bread"),
  ("playground", "head_teacher", "slide rubbish ball"),
  ("bedroom", "door", "window lamp"),
]

// Each of these words can refer to any of the things beside it, and the reverse.
const other_names: List<(Text, Text)> = [
  ("book", "atlas dictionary"),
  ("egg", "omelette"),
  ("email", "letter poem"),
  ("letter", "poem"),
  ("money", "coin"),
  ("music", "song"),
  ("rubbish", "cardboard glove wood"),
  ("teddy", "elephant unicorn"),
]

fn is_among(word: Str, list: Str) -> Bool { " {list} ".contains(" {word.replace(" ", "_")} ") }

pub fn a_or_an(phrase: Str) -> Str {
  word = phrase.cut(' ').0
  if "aeiouAEIOU".has(word[0]) != is_among(word, unlike_their_letter) { "an" } else { "a" }
}

fn singular_of(word: Str) -> Text {
  if odd_plurals.first_where(pair => pair.0 == word or pair.1 == word) is some(pair) {
    return pair.0
  }

  "{word.strip_suffix("s") else word}"
}

fn plural_of(singular: Str) -> Text {
  if odd_plurals.first_where(pair => pair.0 == singular) is some(pair) {
    pair.1
  } else {
    "{singular}s"
  }
}

pub fn is_plural(word: Str) -> Bool { singular_of(word) != word }

// In these, "orange" is a colour and not a fruit.
fn without_colours(text: Str) -> Text {
  text
    .replace("orange scarf", "scarf")
    .replace("orange crayon", "crayon")
    .replace("orange frisbee", "frisbee")
}

pub type Situation = new | mentioned | among_three | among_several | only_one | usual

fn has_word(opening: Str, noun: Str) -> Bool {
  opening.contains(" {noun} ") or opening.contains(" {noun}.")
}

fn has_either_number(opening: Str, singular: Str) -> Bool {
  has_word(opening, singular) or has_word(opening, plural_of(singular))
}

fn has_it_by_another_name(opening: Str, noun: Str) -> Bool {
  other_names.any(((name, things)) => {
    is_among(noun, things) and has_either_number(opening, name)
      or noun == name and things.words().list().any(thing => has_either_number(opening, thing))
  })
}

// Whatever is dropped, picked up or thrown may be the rubbish.
fn could_be_the_rubbish(opening: Str, noun: Str) -> Bool {
  noun == "rubbish" and ["drops", "picks up", "throws"].any(verb => has_word(opening, verb))
}

// The words in these lines that could refer to something else in them.
pub fn second_names_in(lines: [Text]) -> List<Text> {
  text = lines.join(" ")
  other_names
    .map(((name, _)) => name)
    .filter(name => has_either_number(text, name) and has_it_by_another_name(text, name))
}

fn situation_after(opening: Str, noun: Str) -> Situation {
  if is_plural(noun) {
    if has_word(opening, noun) { return :mentioned }
  } else {
    for sentence in opening.split('.').list().reversed().map(words => "{words}.") {
      if has_word(sentence, noun) { return :mentioned }
      if has_word(sentence, "three {plural_of(noun)}") { return :among_three }
      if has_word(sentence, plural_of(noun)) { return :among_several }
    }
  }

  if noun == "sun" or noun == "moon" { return :only_one }
  for (place, only_one, usual) in places {
    if not opening.contains("the {place}.") { continue }
    if is_among(noun, only_one) { return :only_one }
    if is_among(singular_of(noun), usual) { return :usual }
  }

  :new
}

fn makes_something(sentence: Str) -> Bool {
  sentence.words().list().any(word => is_among(word, verbs_of_making))
    or sentence.contains(" cuts ") and sentence.contains(" out of ")
}

// What the reader makes of a gap.
pub data Opinion { noun: Text, situation: Situation, answers: List<Text> }

// The last of the lines has the gap.
pub fn opinion_of(lines: [Text], phrase: Str, noun: Str) -> Opinion {
  (opening, sentence) = (without_colours(lines[..lines.size - 1].join(" ")), lines[lines.size - 1])
  is_stuff = is_among(noun, uncountable) or is_among(noun, portions)
  is_partial = sentence.words().list().any(word => is_among(word, verbs_like_spill))
  a: List<Text> = if is_among(noun, uncountable) or is_plural(noun) {
    []
  } else {
    [a_or_an(phrase)]
  }

  nothing: List<Text> = if is_stuff or is_plural(noun) { ["nothing"] } else { [] }

  situation = situation_after(opening, noun)
  answers: List<Text> = match situation {
    :mentioned if makes_something(sentence) => a + ["the"] + nothing
    :mentioned if is_partial => ["the"] + nothing
    :mentioned | :only_one => ["the"]
    :usual => a + ["the"] + nothing
    :new if has_it_by_another_name(opening, singular_of(noun)) => a + ["the"] + nothing
    :new if could_be_the_rubbish(opening, noun) => ["the"] + nothing
    :new | :among_three | :among_several => a + nothing
  }

  Opinion { noun, situation, answers }
}

pub type Mark = right | wrong_sound | miss

pub fn is_a_or_an(choice: Str) -> Bool { choice == "a" or choice == "an" }

pub fn Opinion.mark(self, choice: Str) -> Mark {
  if @answers.has(choice) { return :right }
  if is_a_or_an(choice) and @answers.any(answer => is_a_or_an(answer)) {
    :wrong_sound
  } else {
    :miss
  }
}

fn Opinion.is_at_odds_with_noun(self, choice: Str) -> Bool {
  if is_among(@noun, uncountable) or is_plural(@noun) { return is_a_or_an(choice) }
  choice == "nothing" and not is_among(@noun, portions) and @situation != :only_one
}

fn Opinion.is_at_odds_with_number(self, choice: Str) -> Bool {
  if is_plural(@noun) { return is_a_or_an(choice) }
  choice == "nothing" and @situation is :among_three | :among_several
}

// The question that this miss should bring, and its true reply.
pub fn Opinion.question(self, choice: Str) -> (Text, Bool) {
  if @is_at_odds_with_number(choice) {
    ("Is “{@noun}” a plural word?", is_plural(@noun))
  } else if is_plural(@noun) {
    ("Has the story told us about these {@noun} before?", @situation == :mentioned)
  } else if @is_at_odds_with_noun(choice) {
    ("Can you count “{@noun}” in English: one, two, three?", not is_among(@noun, uncountable))
  } else if @situation is :only_one | :among_three | :among_several {
    ("Is there only one {@noun} here?", @situation == :only_one)
  } else {
    ("Has the story told us about this {@noun} before?", @situation == :mentioned)
  }
}

// How the sentence that gives the true reply should begin.
pub fn Opinion.fact(self, choice: Str) -> Text {
  if @is_at_odds_with_number(choice) {
    if is_among(@noun, "scissors trousers") { return "“{@noun}” is always plural" }
    return if is_plural(@noun) { "“{@noun}” is plural" } else { "“{@noun}” isn’t plural" }
  }

  if @is_at_odds_with_noun(choice) {
    return if is_among(@noun, uncountable) { "We can’t count it" } else { "We can count it" }
  }

  match @situation {
    :only_one => "There is only one."
    :among_three => "There are three."
    :among_several => "There are several."
    :mentioned if is_plural(@noun) => "They were in the story before."
    :new | :usual if is_plural(@noun) => "They weren’t in the story before."
    :mentioned => "It was in the story before."
    :new | :usual => "It wasn’t in the story before."
  }
}

// In the order of the progress screen.
pub table Finding | words: Str {
  noun            | "It was the noun."
  situation       | "It was the situation."
  slip            | "You knew that! Only the little word slipped."
}

pub fn Opinion.finding(self, choice: Str, reply: Bool) -> Finding {
  is_right = reply == @question(choice).1
  if not @is_at_odds_with_noun(choice) {
    return if is_right { :slip } else { :situation }
  }

  if not is_right { return :noun }

  // She knows the noun, so the situation is to blame only if the gap needed "the".
  if @answers == ["the"] { :situation } else { :slip }
}

// What she should be told after the true reply.
pub fn Opinion.further_facts(self, choice: Str, reply: Bool) -> List<Text> {
  if not @is_at_odds_with_noun(choice) or @finding(choice, reply) != :situation { return [] }
  ["{if is_plural(@noun) { "They were" } else { "It was" }} in the story before."]
}
