// The lines of a story. The page draws these values and the grammar reads the same ones, so nothing
// counts as mentioned unless it's there to be read.
import json { Json }
import ./places { Place }
import ./words { Noun, Phrase }

// What can go in a gap.
pub table Article | word: Str {
  a               | "a"
  an              | "an"
  the             | "the"
  nothing         | ""
}

pub fn Article.is_a_or_an(self) -> Bool { self is :a | :an }

pub fn a_or_an(phrase: Phrase) -> Article {
  if phrase.first_sound().is_vowel { :an } else { :a }
}

// A sentence with room for one noun phrase.
pub data Frame { before: Text, after: Text }

// What a line is about. `one` brings something into the story, as "a key", "some rice" or "some
// keys", and `filled` is a gap that has its article.
pub type Topic = place(Place) | one(Phrase) | three(Noun) | filled(Article, Phrase)

pub fn Topic.noun(self) -> Noun? {
  match self {
    :place(_) => none
    :one(phrase) | :filled(_, phrase) => phrase.noun
    :three(noun) => noun
  }
}

pub fn Topic.is_plural(self) -> Bool {
  match self {
    :place(_) => false
    :one(phrase) | :filled(_, phrase) => phrase.is_plural()
    :three(_) => true
  }
}

// The word before the noun phrase, which is empty if there's none.
pub fn Topic.determiner(self) -> Str {
  claim if @is_plural() and self is not :filled(_, _) { result == "some" or result == "three" }

  match self {
    :place(_) => ""
    :one(phrase) if phrase.kind() is :countable | :unique => a_or_an(phrase).word
    :one(_) => "some"
    :three(_) => "three"
    :filled(article, _) => article.word
  }
}

pub fn Topic.name(self) -> Text {
  match self {
    :place(place) => "{place.word}"
    :one(phrase) | :filled(_, phrase) => phrase.text()
    :three(noun) => noun.plural()
  }
}

pub fn Topic.text(self) -> Text {
  if @determiner().is_empty() { @name() } else { "{@determiner()} {@name()}" }
}

pub data Line { frame: Frame, topic: Topic }

pub fn Line.text(self) -> Text { "{@frame.before}{@topic.text()}{@frame.after}" }

pub fn Line.mentions(self, noun: Noun) -> Bool { @topic.noun() == some(noun) }

// "Some apples" tells us about an apple, but "an apple" doesn't tell us about apples.
pub fn Line.tells_about(self, phrase: Phrase) -> Bool {
  @mentions(phrase.noun) and (@topic.is_plural() or not phrase.is_plural())
}

// As "an atlas" may be "the book".
pub fn Line.has_other_name_for(self, noun: Noun) -> Bool {
  @topic.noun() is some(other) and other != noun and other.could_be(noun)
}

pub fn Line.is_setting(self) -> Bool { @topic is :place(_) }

// A sentence that lacks its article. It holds no answer, since that depends on what comes before.
pub data Gap {
  frame: Frame,
  phrase: Phrase,
  // Whether the verb can apply to just some of the stuff or the things, as "spill" can.
  takes_part: Bool = false,
  // To rewrite the story: a sentence that can come before this one and bring a thing in, and
  // something else that would make sense there.
  lead_in: Frame,
  stand_in: Phrase? = none,
}

pub fn Gap.filled(self, article: Article) -> Line {
  Line { frame: @frame, topic: :filled(article, @phrase) }
}

pub Article is Json
pub Frame is Json
pub Topic is Json
pub Line is Json

pub Gap is Json {
  version = 2

  // The first version didn't know that "wipe" and "share" are like "spill".
  fn upgrade(take old: GapV1) -> Gap {
    is_like_spill = old.frame.before.ends_with(" wipes ") or old.frame.before.ends_with(" shares ")
    Gap {
      frame: old.frame,
      phrase: old.phrase,
      takes_part: old.takes_part or is_like_spill,
      lead_in: old.lead_in,
      stand_in: old.stand_in,
    }
  }
}

data GapV1 {
  frame: Frame,
  phrase: Phrase,
  takes_part: Bool = false,
  lead_in: Frame,
  stand_in: Phrase? = none,
}

pub GapV1 is Json
