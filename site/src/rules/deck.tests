import ./cast { Cast }
import ./contrast { contrast }
import ./places { Place }
import ./reading { Reading }
import ./samples { both_sides, drops, frame, gaps_with_answers, has_three, read_out, spills }
import ./words { Phrase }

test "a contrast comes back four gaps after a miss, and fifteen after a pass" {
  egg = contrast(drops([], :egg))
  var deck = Deck()
  deck.miss(egg, 10)
  expect deck.next_due(13) is none and deck.next_due(14)?.contrast == egg

  deck.pass(egg, 20)
  expect deck.next_due(34) is none and deck.next_due(35)?.contrast == egg

  deck.pass(egg, 40)
  expect deck.cards.is_empty() and deck.learned == 1
}

test "a miss between two passes starts it over" {
  egg = contrast(drops([], :egg))
  var deck = Deck()
  deck.miss(egg, 0)
  deck.pass(egg, 5)
  deck.miss(egg, 25)
  deck.pass(egg, 30)
  expect deck.cards.size == 1 and deck.learned == 0
}

// Two tellings of one sentence, which differ only in a stand-in that neither side shows.
fn look_alikes() -> (Contrast, Contrast) {
  var other = drops([], :egg)
  other.gap.stand_in = Phrase { noun: :key }
  (contrast(drops([], :egg)), contrast(other))
}

test "a pair that she misses again in a later story waits once, and starts over" {
  (first, again) = look_alikes()
  expect first != again
  expect read_out(first.told) == read_out(again.told)
  expect read_out(first.retold) == read_out(again.retold)

  var deck = Deck()
  deck.miss(first, 0)
  deck.pass(first, 5)
  deck.miss(again, 10)
  expect deck.cards == [Card { contrast: again, due: 14 }]
  deck.pass(first, 20)
  expect deck.cards.size == 1 and deck.learned == 0
}

fn from_old_save(cards: [Card]) -> Deck { Deck.upgrade(DeckV1 { cards }) }

test "a pair that an older save has twice is kept once, and goes by what she did last" {
  (first, alike) = look_alikes()
  again = each(alike, alike.reversed())
  passed = Card { contrast: first, due: 20, has_passed_once: true }
  missed = Card { contrast: again, due: 14 }

  var deck = from_old_save([passed, missed])
  expect deck.cards == [missed]
  deck.pass(first, 20)
  expect deck.cards.map(card => card.due) == [35] and deck.learned == 0

  deck = from_old_save([missed, passed])
  expect deck.cards == [passed]
  deck.pass(again, 20)
  expect deck.cards.is_empty() and deck.learned == 1
}

test "pairs that differ in their sentence, their words or either opening wait apart" {
  var other_lead_in = drops([], :egg)
  other_lead_in.gap.lead_in = frame("Olia boils")
  puzzles = [
    drops([], :egg),
    spills([], :egg),
    drops([has_three(:egg)], :egg),
    other_lead_in,
    drops([], :sun),
    drops([], :sun, adjective: :big),
  ]

  var deck = Deck()
  for puzzle in puzzles { deck.miss(contrast(puzzle), 0) }
  expect deck.cards.size == puzzles.size
}

test "if she misses every gap of many stories, each pair that she has read waits just once" {
  place = each(Place.all)
  var deck = Deck(), seen = Set<List<Text>>()
  for seed in 0..300 {
    reading = Reading(place, Cast { hero: :taras, friend: :grace }, :anything, seed)
    for puzzle in gaps_with_answers(reading, it => it.answers()[seed % it.answers().size]) {
      pair = contrast(puzzle)
      deck.miss(pair, seed)
      seen.add(both_sides(pair))
      expect deck.cards.size == seen.size
    }
  }
}
