import ./contrast { contrast }
import ./samples { drops }

test "a contrast comes back four gaps after a miss, and fifteen after a pass" {
  egg = contrast(drops([], :egg))
  var deck = Deck()
  deck.miss(egg, 10)
  expect deck.next_due(13) is none and deck.next_due(14)?.contrast == egg

  deck.pass(egg, 20)
  expect deck.next_due(34) is none and deck.next_due(35)?.contrast == egg

  deck.pass(egg, 40)
  expect deck.cards.is_empty() and deck.learned == 1
}

test "a miss between two passes starts it over" {
  egg = contrast(drops([], :egg))
  var deck = Deck()
  deck.miss(egg, 0)
  deck.pass(egg, 5)
  deck.miss(egg, 25)
  deck.pass(egg, 30)
  expect deck.cards.size == 1 and deck.learned == 0
}
