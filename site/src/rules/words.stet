// Every noun and adjective that a gap can come before, with the facts that decide its article.
import json { Json }
import ./sounds { Sound }

// A noun that's listed as `plural` has no singular.
pub type Kind = countable | uncountable | either | unique | plural

// Whether "one …" makes sense. It does for the sun, since a story can have three.
pub fn Kind.can_be_counted(self) -> Bool { self is not :uncountable | :plural }

// Whether "some …" makes sense, with no plural.
pub fn Kind.can_be_stuff(self) -> Bool { self is :uncountable | :either }

pub table Noun | word: Str      | kind: Kind   | sound: Sound | translation: Str        | picture: Str {
  // Things that are counted.
  ambulance    | "ambulance"    | :countable   | :as_in_apple | "швидка допомога"       | "🚑"
  ant          | "ant"          | :countable   | :as_in_apple | "мураха"                | "🐜"
  apple        | "apple"        | :countable   | :as_in_apple | "яблуко"                | "🍎"
  atlas        | "atlas"        | :countable   | :as_in_apple | "атлас"                 | "🗺️"
  avocado      | "avocado"      | :countable   | :as_in_apple | "авокадо"               | "🥑"
  ball         | "ball"         | :countable   | :b           | "м’яч"                  | "⚽"
  balloon      | "balloon"      | :countable   | :b           | "повітряна кулька"      | "🎈"
  banana       | "banana"       | :countable   | :b           | "банан"                 | "🍌"
  beetle       | "beetle"       | :countable   | :b           | "жук"                   | "🐞"
  biscuit      | "biscuit"      | :countable   | :b           | "печиво"                | "🍪"
  book         | "book"         | :countable   | :b           | "книжка"                | "📘"
  bus          | "bus"          | :countable   | :b           | "автобус"               | "🚌"
  carrot       | "carrot"       | :countable   | :k           | "морквина"              | "🥕"
  cat          | "cat"          | :countable   | :k           | "кіт"                   | "🐈"
  clock        | "clock"        | :countable   | :k           | "годинник"              | "🕗"
  coin         | "coin"         | :countable   | :k           | "монета"                | "🪙"
  cook         | "cook"         | :countable   | :k           | "кухарка"               | "👩‍🍳"
  crayon       | "crayon"       | :countable   | :k           | "воскова крейда"        | "🖍️"
  cup          | "cup"          | :countable   | :k           | "чашка"                 | "🥤"
  dictionary   | "dictionary"   | :countable   | :d           | "словник"               | "📕"
  dog          | "dog"          | :countable   | :d           | "собака"                | "🐕"
  door         | "door"         | :countable   | :d           | "двері"                 | "🚪"
  doughnut     | "doughnut"     | :countable   | :d           | "пончик"                | "🍩"
  duck         | "duck"         | :countable   | :d           | "качка"                 | "🦆"
  egg          | "egg"          | :countable   | :as_in_egg   | "яйце"                  | "🥚"
  elephant     | "elephant"     | :countable   | :as_in_egg   | "слон"                  | "🐘"
  email        | "email"        | :countable   | :as_in_eat   | "електронний лист"      | "📧"
  envelope     | "envelope"     | :countable   | :as_in_egg   | "конверт"               | "✉️"
  feather      | "feather"      | :countable   | :f           | "пір’їна"               | "🪶"
  fork         | "fork"         | :countable   | :f           | "виделка"               | "🍴"
  frisbee      | "frisbee"      | :countable   | :f           | "фрисбі"                | "🥏"
  glove        | "glove"        | :countable   | :g           | "рукавичка"             | "🧤"
  goose        | "goose"        | :countable   | :g           | "гуска"                 | "🪿"
  hat          | "hat"          | :countable   | :h           | "капелюх"               | "👒"
  head_teacher | "head teacher" | :countable   | :h           | "директорка"            | "👩‍💼"
  horse        | "horse"        | :countable   | :h           | "кінь"                  | "🐎"
  hourglass    | "hourglass"    | :countable   | :as_in_owl   | "пісковий годинник"     | "⏳"
  invitation   | "invitation"   | :countable   | :as_in_ink   | "запрошення"            | "💌"
  key          | "key"          | :countable   | :k           | "ключ"                  | "🔑"
  lamp         | "lamp"         | :countable   | :l           | "лампа"                 | "💡"
  letter       | "letter"       | :countable   | :l           | "лист"                  | "📨"
  magnet       | "magnet"       | :countable   | :m           | "магніт"                | "🧲"
  mouse        | "mouse"        | :countable   | :m           | "миша"                  | "🐁"
  mp3_player   | "MP3 player"   | :countable   | :as_in_egg   | "MP3-плеєр"             | "🎧"
  octopus      | "octopus"      | :countable   | :as_in_on    | "восьминіг"             | "🐙"
  olive        | "olive"        | :countable   | :as_in_on    | "оливка"                | "🫒"
  omelette     | "omelette"     | :countable   | :as_in_on    | "омлет"                 | "🍳"
  orange       | "orange"       | :countable   | :as_in_on    | "апельсин"              | "🍊"
  owl          | "owl"          | :countable   | :as_in_owl   | "сова"                  | "🦉"
  pancake      | "pancake"      | :countable   | :p           | "млинець"               | "🥞"
  pear         | "pear"         | :countable   | :p           | "груша"                 | "🍐"
  pen          | "pen"          | :countable   | :p           | "ручка"                 | "🖊️"
  pencil       | "pencil"       | :countable   | :p           | "олівець"               | "✏️"
  poem         | "poem"         | :countable   | :p           | "вірш"                  | "📜"
  robot        | "robot"        | :countable   | :r           | "робот"                 | "🤖"
  ruler        | "ruler"        | :countable   | :r           | "лінійка"               | "📏"
  scarf        | "scarf"        | :countable   | :s           | "шарф"                  | "🧣"
  slide        | "slide"        | :countable   | :s           | "гірка"                 | "🛝"
  snail        | "snail"        | :countable   | :s           | "равлик"                | "🐌"
  sock         | "sock"         | :countable   | :s           | "шкарпетка"             | "🧦"
  song         | "song"         | :countable   | :s           | "пісня"                 | "🎤"
  spider       | "spider"       | :countable   | :s           | "павук"                 | "🕷️"
  spoon        | "spoon"        | :countable   | :s           | "ложка"                 | "🥄"
  strawberry   | "strawberry"   | :countable   | :s           | "полуниця"              | "🍓"
  sweet        | "sweet"        | :countable   | :s           | "цукерка"               | "🍬"
  taxi         | "taxi"         | :countable   | :t           | "таксі"                 | "🚕"
  teacher      | "teacher"      | :countable   | :t           | "учитель"               | "👨‍🏫"
  teddy        | "teddy"        | :countable   | :t           | "плюшевий ведмедик"     | "🧸"
  tomato       | "tomato"       | :countable   | :t           | "помідор"               | "🍅"
  tractor      | "tractor"      | :countable   | :t           | "трактор"               | "🚜"
  ufo          | "UFO"          | :countable   | :y           | "НЛО"                   | "🛸"
  ukulele      | "ukulele"      | :countable   | :y           | "укулеле"               | "🎸"
  umbrella     | "umbrella"     | :countable   | :as_in_up    | "парасолька"            | "☂️"
  unicorn      | "unicorn"      | :countable   | :y           | "єдиноріг"              | "🦄"
  uniform      | "uniform"      | :countable   | :y           | "шкільна форма"         | "👔"
  window       | "window"       | :countable   | :w           | "вікно"                 | "🪟"
  x_ray        | "X-ray"        | :countable   | :as_in_egg   | "рентгенівський знімок" | "🩻"
  // Stuff that isn't counted. Ukrainian counts some of it, such as homework and jewellery.
  bread        | "bread"        | :uncountable | :b           | "хліб"                  | "🍞"
  broccoli     | "broccoli"     | :uncountable | :b           | "броколі"               | "🥦"
  cardboard    | "cardboard"    | :uncountable | :k           | "картон"                | "📦"
  glitter      | "glitter"      | :uncountable | :g           | "блискітки"             | "✨"
  homework     | "homework"     | :uncountable | :h           | "домашнє завдання"      | "📝"
  honey        | "honey"        | :uncountable | :h           | "мед"                   | "🍯"
  jewellery    | "jewellery"    | :uncountable | :j           | "прикраси"              | "💍"
  milk         | "milk"         | :uncountable | :m           | "молоко"                | "🥛"
  money        | "money"        | :uncountable | :m           | "гроші"                 | "💷"
  music        | "music"        | :uncountable | :m           | "музика"                | "🎵"
  oil          | "oil"          | :uncountable | :as_in_oil   | "мастило"               | "🛢️"
  paint        | "paint"        | :uncountable | :p           | "фарба"                 | "🎨"
  popcorn      | "popcorn"      | :uncountable | :p           | "попкорн"               | "🍿"
  porridge     | "porridge"     | :uncountable | :p           | "каша"                  | "🥣"
  rice         | "rice"         | :uncountable | :r           | "рис"                   | "🍚"
  rubbish      | "rubbish"      | :uncountable | :r           | "сміття"                | "🗑️"
  salt         | "salt"         | :uncountable | :s           | "сіль"                  | "🧂"
  spaghetti    | "spaghetti"    | :uncountable | :s           | "спагеті"               | "🍝"
  wood         | "wood"         | :uncountable | :w           | "деревина"              | "🪵"
  wool         | "wool"         | :uncountable | :w           | "пряжа"                 | "🧶"
  // Food and drink that also comes in portions, so that “a juice” is as good as “juice”.
  borshch      | "borshch"      | :either      | :b           | "борщ"                  | "🍲"
  cake         | "cake"         | :either      | :k           | "торт"                  | "🍰"
  chocolate    | "chocolate"    | :either      | :ch          | "шоколад"               | "🍫"
  ice_cream    | "ice cream"    | :either      | :as_in_ice   | "морозиво"              | "🍦"
  juice        | "juice"        | :either      | :j           | "сік"                   | "🧃"
  pizza        | "pizza"        | :either      | :p           | "піца"                  | "🍕"
  tea          | "tea"          | :either      | :t           | "чай"                   | "🍵"
  // There's one of each, wherever you are.
  moon         | "moon"         | :unique      | :m           | "місяць"                | "🌙"
  sun          | "sun"          | :unique      | :s           | "сонце"                 | "☀️"
  // These are never singular, or counted by a number.
  scissors     | "scissors"     | :plural      | :s           | "ножиці"                | "✂️"
  trousers     | "trousers"     | :plural      | :t           | "штани"                 | "👖"
}

pub table Adjective | word: Str     | sound: Sound | translation: Str {
  amazing           | "amazing"     | :as_in_about | "дивовижний"
  big               | "big"         | :b           | "великий"
  empty             | "empty"       | :as_in_egg   | "порожній"
  english           | "English"     | :as_in_ink   | "англійський"
  enormous          | "enormous"    | :as_in_ink   | "величезний"
  european          | "European"    | :y           | "європейський"
  funny             | "funny"       | :f           | "смішний"
  honest            | "honest"      | :as_in_on    | "щирий"
  huge              | "huge"        | :h           | "здоровенний"
  interesting       | "interesting" | :as_in_ink   | "цікавий"
  nice              | "nice"        | :n           | "гарний"
  old               | "old"         | :as_in_old   | "старий"
  one_pound         | "one-pound"   | :w           | "однофунтовий"
  orange            | "orange"      | :as_in_on    | "помаранчевий"
  red               | "red"         | :r           | "червоний"
  ukrainian         | "Ukrainian"   | :y           | "український"
  unusual           | "unusual"     | :as_in_up    | "незвичайний"
  useful            | "useful"      | :y           | "корисний"
  yellow            | "yellow"      | :y           | "жовтий"
}

pub Noun is Json
pub Adjective is Json

pub fn Noun.plural(self) -> Text {
  word = @word
  if @kind == :plural { return word }
  if self == :scarf { return "scarves" }
  if self == :goose { return "geese" }
  if self == :mouse { return "mice" }
  if self is :dictionary | :strawberry | :teddy { return "{word[..word.size - 1]}ies" }
  if word.ends_with("s") or word.ends_with("ch") or self == :tomato {
    "{word}es"
  } else {
    "{word}s"
  }
}

table can_be_called(thing: Noun, name: Noun) -> Bool {
  :atlas or :dictionary         | :book    => true
  :omelette                     | :egg     => true
  :email or :poem               | :letter  => true
  :poem                         | :email   => true
  :coin                         | :money   => true
  :song                         | :music   => true
  :cardboard or :glove or :wood | :rubbish => true
  :elephant or :unicorn         | :teddy   => true
  _                             | _        => false
}

// Whether a reader might take the two for one thing, as in "Emma brings an atlas. Olia opens the
// book."
pub fn Noun.could_be(self, other: Noun) -> Bool {
  self == other or can_be_called(self, other) or can_be_called(other, self)
}

// The words that follow an article, such as "old key". `in_plural` makes that "old keys".
pub data Phrase { noun: Noun, adjective: Adjective? = none, in_plural: Bool = false }
pub Phrase is Json { omits_defaults = true }

pub fn Phrase.kind(self) -> Kind {
  if @in_plural { :plural } else { @noun.kind }
}

pub fn Phrase.is_plural(self) -> Bool { @kind() == :plural }

// The noun as it's written here.
pub fn Phrase.word(self) -> Text {
  if @in_plural { @noun.plural() } else { "{@noun.word}" }
}

pub fn Phrase.text(self) -> Text {
  if @adjective is some(adjective) { "{adjective.word} {@word()}" } else { @word() }
}

// The word that comes straight after the article.
pub fn Phrase.first_word(self) -> Text {
  if @adjective is some(adjective) { "{adjective.word}" } else { @word() }
}

pub fn Phrase.first_sound(self) -> Sound {
  if @adjective is some(adjective) { adjective.sound } else { @noun.sound }
}

// Whether going by the first letter would give the wrong one of "a" and "an".
pub fn Phrase.has_misleading_spelling(self) -> Bool {
  looks_like_vowel = "aeiouAEIOU".has(@first_word()[0])
  looks_like_vowel != @first_sound().is_vowel
}
