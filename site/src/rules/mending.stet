// Brings an old save's pairs up to date, where they would mark good English wrong. Only the upgrade
// in drill_save.stet uses this.
import ./cast { Cast, Friend, Hero }
import ./contrast { Contrast, or_unrelated_line }
import ./deck { Card, Deck, has_each_pair_once }
import ./grammar { Puzzle }
import ./phase { Phase }
import ./revisit { Revisit }
import ./story { Frame, Gap, Line }

// Each sentence that the scenes no longer have, with the one that took its place.
const replaced: List<(Text, Text)> = [
  ("[friend] tells a story about _.", "[friend] hides _ for a game."),
  ("[hero] draws _.", "[hero] finds _ in a toy box."),
  ("[hero] cuts _ out of paper.", "[hero] carries _ to [her] desk."),
]

// A save has the sentences with the children's names filled in.
const replacements = for_every_cast(replaced)

fn for_every_cast(sentences: [(Text, Text)]) -> Map<Frame, Frame> {
  var frames = Map<Frame, Frame>()
  for hero in Hero.all {
    for friend in Friend.all {
      cast = Cast { hero, friend }
      for (was, now) in sentences { frames[cast.frame(was)] = cast.frame(now) }
    }
  }

  frames
}

fn mended_frame(frame: Frame) -> Frame { replacements.get(frame) else frame }

fn mended_gap(gap: Gap) -> Gap {
  Gap { ..gap, frame: mended_frame(gap.frame), lead_in: mended_frame(gap.lead_in) }
}

fn mended_side(side: Puzzle) -> Puzzle {
  claim result.gap == mended_gap(side.gap) and result.standing() == side.standing()
  claim every line in result.opening { not line.has_other_name_for(side.noun()) }

  opening = side.opening
    .filter(line => not line.has_other_name_for(side.noun()))
    .map(line => Line { ..line, frame: mended_frame(line.frame) })
  Puzzle { opening: or_unrelated_line(opening, side.noun()), gap: mended_gap(side.gap) }
}

fn mended_pair(pair: Contrast) -> Contrast {
  claim result.told.gap.phrase == pair.told.gap.phrase
  claim result.told.reason() == pair.told.reason()
    and result.retold.reason() == pair.retold.reason()
  claim every line in result.told.opening + result.retold.opening {
    not line.has_other_name_for(pair.told.noun())
  }

  pair.reworded(mended_side(pair.told), mended_side(pair.retold))
}

// She's on the same side of the mended pair, and any answer that she has given is marked as it was.
pub fn mended_revisit(revisit: Revisit) -> Revisit {
  claim every phase: Phase { phase.fits(result.puzzle()) == phase.fits(revisit.puzzle()) }

  Revisit { ..revisit, contrast: mended_pair(revisit.contrast) }
}

// Two pairs may read the same once they're mended, and then they wait as one.
pub fn mended_deck(deck: Deck) -> Deck {
  claim has_each_pair_once(result.cards) and result.learned == deck.learned
  claim every card in deck.cards { result.holds(mended_pair(card.contrast)) }

  // A pair's turn and passes are those of a card that it came from.
  claim every kept in result.cards {
    deck.cards.any(card => kept == Card { ..card, contrast: mended_pair(card.contrast) })
  }

  cards = deck.cards.map(card => Card { ..card, contrast: mended_pair(card.contrast) })
  Deck.without_doubles(cards, deck.learned)
}
