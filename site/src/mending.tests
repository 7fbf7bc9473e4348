// Mends every pair that an earlier version could have made, and shows it to the reader.
import json
import ./old_saves { old_save }
import ./rules/cast { Cast, Friend, Hero }
import ./rules/deck { Card }
import ./rules/drill { Drill }
import ./rules/grammar { Puzzle }
import ./rules/places { Place, usually_has }
import ./rules/samples { both_sides }
import ./rules/scenes { Plot, scene }
import ./rules/story { Gap, Line }
import ./stories { expect_reader_agrees }

// Each pair about a known thing that an earlier version could have made from this plot, with any
// other of its things as the stand-in.
fn old_pairs(place: Place, cast: Cast, plot: Plot) -> List<(Puzzle, Puzzle)> {
  setting = Line { frame: cast.frame(scene(place).setting), topic: :place(place) }
  var pairs = List<(Puzzle, Puzzle)>()
  for (above, sentence) in [(plot.lead_in, plot.first), (plot.first, plot.second)] {
    (lead_in, frame) = (cast.frame(above), cast.frame(sentence))
    takes_part = plot.takes_part and sentence == plot.second
    for phrase in plot.things {
      for other in plot.things {
        if other.noun == phrase.noun or other.is_plural() != phrase.is_plural() { continue }
        gap = Gap { frame, phrase, takes_part, lead_in, stand_in: other }
        known = [setting, Line { frame: lead_in, topic: :one(phrase) }].list()
        var unknown = [setting, Line { frame: lead_in, topic: :one(other) }].list()
        if usually_has(place, phrase.noun) { _ = unknown.remove(0) }
        pairs.push((Puzzle { opening: known, gap }, Puzzle { opening: unknown, gap }))
      }
    }
  }

  pairs
}

// Opens a save from before the mending. Each is due at its position, and every other one has been
// passed.
fn cards_after_opening(pairs: [(Puzzle, Puzzle)]) -> List<Card> {
  cards = List.filled_by(pairs.size, i => {
    "\{\"contrast\":\{\"told\":{json.encode(pairs[i].0)},\"retold\":{json.encode(pairs[i].1)}\},"
      + "\"due\":{i},\"has_passed_once\":{i % 2 == 0}\}"
  })

  text = old_save("cutting_out_mice").replace(`"cards":[]`, "\"cards\":[{cards.join(",")}]")
  json.decode<Drill>(text).deck.cards
}

// Pairs that have come to read the same wait once, and go by the later card.
fn expect_mended(pairs: [(Puzzle, Puzzle)]) {
  var expected = List<(List<Text>, Int, Bool)>()
  for i, (told, retold) in pairs {
    pair = cards_after_opening([(told, retold)])[0].contrast
    for (side, was) in [(pair.told, told), (pair.retold, retold)] {
      expect_reader_agrees(side)
      expect (side.gap.phrase, side.answers()) == (was.gap.phrase, was.answers())
      expect not side.opening.is_empty()
    }

    expected.retain(card => card.0 != both_sides(pair))
    expected.push((both_sides(pair), i, i % 2 == 0))
  }

  cards = cards_after_opening(pairs)
  expect cards.map(card => (both_sides(card.contrast), card.due, card.has_passed_once)) == expected
}

test "whatever stand-in an old pair had, the reader agrees with it, and it keeps its turn" {
  place = each(Place.all)
  for plot in scene(place).all_plots() {
    expect_mended(old_pairs(place, Cast { hero: :olia, friend: :emma }, plot))
  }
}

test "whoever an old pair has drawing mice, it opens as the pair that a story makes today" {
  cast = Cast { hero: each(Hero.all), friend: each(Friend.all) }
  today = scene(:classroom).spare_plots[0]
  before = Plot {
    ..today,
    lead_in: "[friend] tells a story about _.",
    first: "[hero] draws _.",
    second: "[hero] cuts _ out of paper.",
  }

  pairs = old_pairs(:classroom, cast, before)
  expect_mended(pairs)
  expect cards_after_opening(pairs).map(card => (card.contrast.told, card.contrast.retold))
    == old_pairs(:classroom, cast, today)
}
