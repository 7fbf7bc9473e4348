// Brings a side of an old save's pair up to date, where it would mark good English wrong.
import ./cast { Cast, Friend, Hero }
import ./contrast { unrelated_line }
import ./grammar { Puzzle }
import ./story { Frame, Gap, Line }

// Each sentence that the scenes no longer have, with the one that took its place.
const replaced: List<(Text, Text)> = [
  ("[friend] tells a story about _.", "[friend] hides _ for a game."),
  ("[hero] draws _.", "[hero] finds _ in a toy box."),
  ("[hero] cuts _ out of paper.", "[hero] carries _ to [her] desk."),
]

// A save has the sentences with the children's names filled in.
const replacements = for_every_cast(replaced)

fn for_every_cast(sentences: [(Text, Text)]) -> Map<Frame, Frame> {
  var frames = Map<Frame, Frame>()
  for hero in Hero.all {
    for friend in Friend.all {
      cast = Cast { hero, friend }
      for (was, now) in sentences { frames[cast.frame(was)] = cast.frame(now) }
    }
  }

  frames
}

fn reworded(frame: Frame) -> Frame { replacements.get(frame) else frame }

pub fn mended_gap(gap: Gap) -> Gap {
  Gap { ..gap, frame: reworded(gap.frame), lead_in: reworded(gap.lead_in) }
}

pub fn mended(side: Puzzle) -> Puzzle {
  claim result.gap == mended_gap(side.gap) and result.standing() == side.standing()
  claim every line in result.opening { not line.has_other_name_for(side.noun()) }

  var opening = side.opening
    .filter(line => not line.has_other_name_for(side.noun()))
    .map(line => Line { ..line, frame: reworded(line.frame) })
  if opening.is_empty() and side.noun() == :rubbish { opening.push(unrelated_line) }
  Puzzle { opening, gap: mended_gap(side.gap) }
}
