// The children that stories are about.
import json { Json }
import ./story { Frame }

pub table Hero | word: Str | possessive: Str {
  olia         | "Olia"    | "her"
  taras        | "Taras"   | "his"
  marta        | "Marta"   | "her"
  danylo       | "Danylo"  | "his"
}

pub table Friend | word: Str {
  emma           | "Emma"
  sam            | "Sam"
  grace          | "Grace"
  amir           | "Amir"
}

pub data Cast { hero: Hero, friend: Friend }

pub Hero is Json
pub Friend is Json
pub Cast is Json

// Turns one of a scene's sentences into a frame about these children.
pub fn Cast.frame(self, sentence: Str) -> Frame {
  text = sentence
    .replace("[hero]", @hero.word)
    .replace("[her]", @hero.possessive)
    .replace("[friend]", @friend.word)
  (before, after) = text.cut('_')
  Frame { before, after: after else panic("a sentence has no place for its noun phrase") }
}
