// The story that everyone begins with. It has one of each kind of gap, apart from a plural. It's
// written out, so that no change to the scenes or to the composer can alter it.
import ./cast { Cast }
import ./composer { Beat }
import ./reading { Reading }
import ./story { Gap, Line }
import ./words { Noun, Phrase }

const children = Cast { hero: :olia, friend: :emma }

// The lead-in and the stand-in are for the different opening, as in a composed story.
fn beat(sentence: Str, noun: Noun, lead_in: Str, stand_in: Phrase? = none) -> Beat {
  (frame, phrase) = (children.frame(sentence), Phrase { noun })
  Beat { gap: Gap { frame, phrase, lead_in: children.frame(lead_in), stand_in } }
}

pub fn first_story() -> Reading {
  pear = Phrase { noun: :pear, adjective: :enormous }
  chocolate = Phrase { noun: :chocolate }
  scarf = Phrase { noun: :scarf, adjective: :orange }
  paint = Phrase { noun: :paint }
  var beats: List<Beat> = [
    beat("Olia washes _.", :apple, "Dad gives Olia _.", pear),
    beat("Olia puts _ in her lunch box.", :apple, "Olia washes _.", pear),
    beat("Olia finds _ under a napkin.", :money, "Grandma hides _ for Olia.", chocolate),
    beat("Olia puts _ in her pocket.", :money, "Olia finds _ under a napkin.", chocolate),
    beat("Olia finds _ on her chair.", :uniform, "Mum buys _ for Olia.", scarf),
    beat("Olia opens _.", :window, "Someone points at _."),
    beat("Olia takes _ out of a parcel.", :ukulele, "Grandpa sends Olia _.", paint),
    beat("Olia looks at _.", :clock, "Olia is in a little shop with _."),
  ]

  setting = children.frame("It is morning. Olia is in the _.")
  beats[0].lines.push(Line { frame: setting, topic: :place(:kitchen) })
  Reading.from_beats(:kitchen, children, beats)
}
