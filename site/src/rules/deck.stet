// The contrasts that are waiting to come back. Time is counted in gaps answered, so a pupil who
// takes a week off returns to no more than she left.
import json { Json }
import ./contrast { Contrast }

const wait_after_miss = 4
const wait_after_pass = 15

pub data Card {
  contrast: Contrast,
  due: Int,
  // A contrast has to be got right on two separate visits in a row.
  has_passed_once: Bool = false,
  // Whether she has missed it in a story, and not yet missed or passed it in a revisit.
  is_new_miss: Bool = false,
}

pub fn Card.is_for(self, contrast: Contrast) -> Bool { @contrast.reads_like(contrast) }

pub type Deck { pub readonly cards: List<Card> = [], pub readonly learned: Int = 0 }
  // A pair waits only once. This is about the methods, since a plain claim on the type would be
  // tested whenever a save is read, by comparing every two cards.
  claim every method {
    if has_each_pair_once(old @cards) { has_each_pair_once(@cards) }
  }

pub spec fn has_each_pair_once(cards: [Card]) -> Bool {
  every later in 0..cards.size {
    every earlier in 0..later { not cards[earlier].is_for(cards[later].contrast) }
  }
}

pub Card is Json

pub Deck is Json {
  version = 2

  // The first version may have a pair twice.
  fn upgrade(take old: DeckV1) -> Deck {
    claim has_each_pair_once(result.cards) and result.learned == old.learned
    claim every card in old.cards { result.holds(card.contrast) }
    claim every kept in result.cards { old.cards.has(kept) }

    Deck.without_doubles(old.cards, old.learned)
  }
}

data DeckV1 { cards: List<Card> = [], learned: Int = 0 }
pub DeckV1 is Json

pub fn Deck.new() -> Deck { Deck {} }

// Of two cards for one pair, the later is kept, since it has what she did last.
pub fn Deck.without_doubles(cards: [Card], learned: Int) -> Deck {
  claim has_each_pair_once(result.cards) and result.learned == learned
  claim every card in cards { result.holds(card.contrast) }
  claim every card in result.cards { cards.has(card) }

  var kept = List<Card>()
  for i, card in cards {
    invariant has_each_pair_once(kept) and kept.all(earlier => cards.has(earlier))
    invariant every done in cards[..i] { kept.any(earlier => earlier.is_for(done.contrast)) }

    kept.retain(earlier => not earlier.is_for(card.contrast))
    kept.push(card)
  }

  Deck { cards: kept, learned }
}

pub fn Deck.holds(self, contrast: Contrast) -> Bool { @cards.any(card => card.is_for(contrast)) }

spec fn Deck.card_for(self, contrast: Contrast) -> Card? {
  @cards.last_where(card => card.is_for(contrast))
}

// The cards of every other pair, in their order.
spec fn Deck.apart_from(self, contrast: Contrast) -> [Card] {
  @cards.filter(card => not card.is_for(contrast))
}

// The deck after a miss: the pair has no passes, and is due in 4 gaps.
pub spec fn Deck.follows_miss(
  self,
  before: Deck,
  contrast: Contrast,
  now: Int,
  is_in_story: Bool,
) -> Bool {
  @learned == before.learned
    and @cards
      == before.apart_from(contrast) + [Card { contrast, due: now + 4, is_new_miss: is_in_story }]
}

// The deck after a pass: a first one makes the pair due in 15 gaps, and a second makes it learned.
pub spec fn Deck.follows_pass(self, before: Deck, contrast: Contrast, now: Int) -> Bool {
  match before.card_for(contrast) {
    none => self == before
    some(card) if card.has_passed_once =>
      @learned == before.learned + 1 and @cards == before.apart_from(contrast)
    some(_) => @learned == before.learned
      and @cards
        == before.apart_from(contrast) + [Card { contrast, due: now + 15, has_passed_once: true }]
  }
}

// Adds the contrast, or starts it over if it's here already.
pub fn Deck.miss(edit self, contrast: Contrast, now: Int, is_in_story: Bool = false) {
  claim @follows_miss(old self, contrast, now, is_in_story)

  @cards.retain(card => not card.is_for(contrast))
  @cards.push(Card { contrast, due: now + wait_after_miss, is_new_miss: is_in_story })
}

pub fn Deck.pass(edit self, contrast: Contrast, now: Int) {
  claim @follows_pass(old self, contrast, now)

  passed = copy @cards.last_where(card => card.is_for(contrast)) else return
  @cards.retain(card => not card.is_for(contrast))
  if passed.has_passed_once {
    @learned += 1
  } else {
    @cards.push(Card { contrast, due: now + wait_after_pass, has_passed_once: true })
  }
}

// A new miss goes first, while she still remembers the explanation. Among new misses, and among
// older pairs, it's the one that has been due for longest, so that none is put off for ever.
pub fn Deck.next_due(self, now: Int) -> Card? {
  claim (result is none) == @cards.all(card => card.due > now)
  claim if result is some(found) {
    @cards.has(found) and found.due <= now and every card in @cards {
      if card.is_new_miss == found.is_new_miss {
        found.due <= card.due
      } else {
        found.is_new_miss or card.due > now
      }
    }
  }

  first = try @cards.min_by(card => (card.due > now, not card.is_new_miss, card.due))
  if first.due <= now { first } else { none }
}

// From a miss, one pass is never enough, and two are. A miss between them undoes the first.
pub fn takes_two_passes_in_a_row(take deck: Deck, contrast: Contrast, now: Int) -> Bool {
  claim result

  learned = copy deck.learned
  deck.miss(contrast, now)
  deck.pass(contrast, now)
  deck.miss(contrast, now)
  deck.pass(contrast, now)
  is_waiting = deck.holds(contrast) and deck.learned == learned
  deck.pass(contrast, now)
  is_waiting and not deck.holds(contrast) and deck.learned == learned + 1
}
