// Each file in saves_to_mend was written by an earlier version, which marked good English wrong.
import json
import test_tabs { BrowserTab, css }
import ./every_story { expect_reader_agrees }
import ./pupil { answer, coach_says, miss, open_saved, play_until, saved, scores }
import ./rules/cast { Cast, Friend, Hero }
import ./rules/deck { Card }
import ./rules/drill { Drill }
import ./rules/grammar { Puzzle }
import ./rules/places { Place, usually_has }
import ./rules/samples { both_sides }
import ./rules/scenes { Plot, scene }
import ./rules/story { Gap, Line }
import ./rules/words { Noun }

const glove_and_elephants: [u8] = embed "saves_to_mend/glove_and_elephants.json"
const asked_about_the_glove: [u8] = embed "saves_to_mend/asked_about_the_glove.json"
const second_side_of_robots: [u8] = embed "saves_to_mend/second_side_of_robots.json"
const book_after_dictionary: [u8] = embed "saves_to_mend/book_after_dictionary.json"
const cutting_out_mice: [u8] = embed "saves_to_mend/cutting_out_mice.json"

fn progress(tab: BrowserTab) -> List<Text> {
  tab.click("Progress")
  shown = tab.texts(css(".totals, .cards :is(.sentence, .badge)"))
  tab.click("Story")
  shown
}

test "the glove's and the elephants' pairs open mended, with her scores and passes" with test_tabs {
  tab = open_saved(glove_and_elephants.utf8_lossy())
  expect scores(tab) == ["11 of 13 right", "3 of 3 right"]
  expect progress(tab) == [
    "2 waiting, 0 learned",
    "Olia carries ___ elephants to her desk.",
    "0 of 2",
    "Emma puts ___ rubbish in a big bag.",
    "1 of 2",
  ]
}

fn until_revisit_of(take drill: Drill, noun: Noun) -> Drill {
  play_until(drill, it => it.revisit is not none and it.puzzle().noun() == noun)
}

fn sides(drill: Drill) -> List<Text> {
  both_sides(drill.revisit?.contrast else panic("there's no revisit"))
}

test "each of them comes back in its turn, and one more pass makes the rubbish learned" {
  var drill = json.decode<Drill>(glove_and_elephants)
  expect drill.deck.cards.map(card => (card.due, card.is_new_miss)) == [(26, false), (17, true)]

  // Her story has eight gaps, after the 13 that she has answered.
  drill = until_revisit_of(drill, :elephant)
  expect drill.gaps_answered() == 21
    and sides(drill) == [
      "Olia and Emma are in the classroom. Olia finds elephants in a toy box. "
        + "Olia carries the elephants to her desk.",
      "Olia and Emma are in the classroom. Olia finds some mice in a toy box. "
        + "Olia carries elephants to her desk.",
    ]

  drill = until_revisit_of(drill, :rubbish)
  expect drill.reading.place == :playground
    and sides(drill) == [
      "Olia and Emma are outside in the playground. Olia picks up the rubbish. "
        + "Emma puts the rubbish in a big bag.",
      "There is an owl in a tree. Emma puts rubbish in a big bag.",
    ]

  drill = play_until(drill, it => it.revisit is none)
  expect drill.deck.learned == 1 and drill.deck.cards.size == 1
}

test "a question in the glove's revisit goes on, about the mended pair" with test_tabs {
  tab = open_saved(asked_about_the_glove.utf8_lossy())
  expect coach_says(tab)[1] == "Has the story told us about this rubbish before?"
  tab.click("Yes")
  expect tab.texts(css(".told li"))[0] == "There is an owl in a tree."
  expect not tab.screen().contains("glove") and progress(tab)[0] == "1 waiting, 0 learned"
}

test "a pair that's mended halfway through its revisit can still be passed" with test_tabs {
  tab = open_saved(second_side_of_robots.utf8_lossy())
  expect tab.texts(css(".revisit .current li"))[1..]
    == ["Emma hides some robots for a game.", "Olia finds ? robots in a toy box."]
  answer(tab, ["the"])
  expect progress(tab) == ["1 waiting, 0 learned", "Olia finds ___ robots in a toy box.", "1 of 2"]
}

test "an early pair no longer has a dictionary before a new book" {
  drill = until_revisit_of(json.decode<Drill>(book_after_dictionary), :book)
  expect sides(drill)[1] == "Olia and Grace are in the classroom. Olia shows a book to everyone."
}

test "a story that's already begun finishes as it was, and its pair can be learned" with test_tabs {
  tab = open_saved(cutting_out_mice.utf8_lossy())
  expect tab.texts(css(".gapped")) == ["Olia cuts ? mice out of paper."]
  miss(tab, "nothing", "Yes")
  expect play_until(saved(tab), drill => drill.deck.learned == 1).deck.cards.is_empty()
}

// Each pair about a known thing that an earlier version could have made from this plot, with any
// other of its things as the stand-in.
fn old_pairs(place: Place, cast: Cast, plot: Plot) -> List<(Puzzle, Puzzle)> {
  setting = Line { frame: cast.frame(scene(place).setting), topic: :place(place) }
  var pairs = List<(Puzzle, Puzzle)>()
  for (above, sentence) in [(plot.lead_in, plot.first), (plot.first, plot.second)] {
    (lead_in, frame) = (cast.frame(above), cast.frame(sentence))
    takes_part = plot.takes_part and sentence == plot.second
    for phrase in plot.things {
      for other in plot.things {
        if other.noun == phrase.noun or other.is_plural() != phrase.is_plural() { continue }
        gap = Gap { frame, phrase, takes_part, lead_in, stand_in: other }
        known = [setting, Line { frame: lead_in, topic: :one(phrase) }].list()
        var unknown = [setting, Line { frame: lead_in, topic: :one(other) }].list()
        if usually_has(place, phrase.noun) { _ = unknown.remove(0) }
        pairs.push((Puzzle { opening: known, gap }, Puzzle { opening: unknown, gap }))
      }
    }
  }

  pairs
}

// Opens a save from before the mending. Each is due at its position, and every other one has been
// passed.
fn cards_after_opening(pairs: [(Puzzle, Puzzle)]) -> List<Card> {
  cards = List.filled_by(pairs.size, i => {
    "\{\"contrast\":\{\"told\":{json.encode(pairs[i].0)},\"retold\":{json.encode(pairs[i].1)}\},"
      + "\"due\":{i},\"has_passed_once\":{i % 2 == 0}\}"
  })

  text = cutting_out_mice.utf8_lossy().replace(`"cards":[]`, "\"cards\":[{cards.join(",")}]")
  json.decode<Drill>(text).deck.cards
}

// Pairs that have come to read the same wait once, and go by the later card.
fn expect_mended(pairs: [(Puzzle, Puzzle)]) {
  var expected = List<(List<Text>, Int, Bool)>()
  for i, (told, retold) in pairs {
    pair = cards_after_opening([(told, retold)])[0].contrast
    for (side, was) in [(pair.told, told), (pair.retold, retold)] {
      expect_reader_agrees(side)
      expect (side.gap.phrase, side.answers()) == (was.gap.phrase, was.answers())
      expect not side.opening.is_empty()
    }

    expected.retain(card => card.0 != both_sides(pair))
    expected.push((both_sides(pair), i, i % 2 == 0))
  }

  cards = cards_after_opening(pairs)
  expect cards.map(card => (both_sides(card.contrast), card.due, card.has_passed_once)) == expected
}

test "whatever stand-in an old pair had, the reader agrees with it, and it keeps its turn" {
  place = each(Place.all)
  for plot in scene(place).all_plots() {
    expect_mended(old_pairs(place, Cast { hero: :olia, friend: :emma }, plot))
  }
}

test "whoever an old pair has drawing mice, it opens as the pair that a story makes today" {
  cast = Cast { hero: each(Hero.all), friend: each(Friend.all) }
  today = scene(:classroom).spare_plots[0]
  before = Plot {
    ..today,
    lead_in: "[friend] tells a story about _.",
    first: "[hero] draws _.",
    second: "[hero] cuts _ out of paper.",
  }

  pairs = old_pairs(:classroom, cast, before)
  expect_mended(pairs)
  expect cards_after_opening(pairs).map(card => (card.contrast.told, card.contrast.retold))
    == old_pairs(:classroom, cast, today)
}
