// What the claims in drill.stet mean, and a proof about a whole revisit. None of this runs. It says
// the rules again in its own way, so that a slip in a step can't change both.
part of drill

// No count has gone down, and a pair has left the deck only by being learned.
pub spec fn Drill.keeps_progress_of(self, before: Drill) -> Bool {
  @day >= before.day
    and @scores.meaning.right >= before.scores.meaning.right
    and @scores.meaning.tried >= before.scores.meaning.tried
    and @scores.sound.right >= before.scores.sound.right
    and @scores.sound.tried >= before.scores.sound.tried
    and every cause: Cause { @causes.count(cause) >= before.causes.count(cause) }
    and @deck.learned >= before.deck.learned
    and every card in before.deck.cards {
      @deck.holds(card.contrast)
        or @deck.learned > before.deck.learned
          and before.revisit is some(revisit)
          and card.is_for(revisit.contrast)
    }
}

// She's at the first gap of a story in that place, or else it's still to come and her last story
// has gone no further. Either way it's the same day, with the same child.
pub spec fn Drill.heads_for(self, place: Place, before: Drill) -> Bool {
  @day == before.day
    and @reading.cast.hero == before.reading.cast.hero
    and if @chosen_place is none {
      @reading.place == place
        and @reading.verdicts.is_empty()
        and @revisit is none
        and @phase == :choosing
    } else {
      @chosen_place == place and @reading == before.reading
    }
}

// A new story may be in the same place as the last.
spec fn Drill.has_new_story(self, before: Drill) -> Bool {
  @reading.place != before.reading.place
    or @reading != before.reading and @reading.verdicts.is_empty()
}

// After a story's gap, the story goes on with her answer in it, corrected if need be, or it ends.
spec fn Drill.follows_gap(self, before: Drill, choice: Article) -> Bool {
  was = before.reading
  next = was.to_come.first() else return self == Drill { ..before, phase: :story_over(choice) }
  self == Drill { ..before, phase: :choosing, reading: @reading }
    and @reading.puzzle.gap == next.gap
    and @reading.puzzle.opening
      == was.puzzle.opening + [was.puzzle.gap.filled(correction(was.puzzle, choice))] + next.lines
}

// After a story or a revisit, the earliest new miss that's due comes back from its first side. Or
// else the older pair that has been due longest does, if this break has had fewer than three pairs
// or no older one. Or else the next story begins, with her focus in it. It's where she chose, if
// she did, and otherwise in the next place, which after Evening is in a new day.
spec fn Drill.follows_break(
  self,
  before: Drill,
  pairs_had: Int,
  new_misses_had: Int,
  seed: Int,
) -> Bool {
  due = before.deck.cards.filter(card => card.due <= before.gaps_answered())
  is_new_miss_due = due.any(card => card.is_new_miss)
  has_room = pairs_had < 3 or pairs_had - new_misses_had <= 0
  place = before.chosen_place else before.reading.place.next()
  @phase == :choosing and match @revisit {
    some(revisit) => (is_new_miss_due or has_room)
      and @revisits_since_story == pairs_had + 1
      and @new_misses_since_story == new_misses_had + Int(is_new_miss_due)
      and not revisit.is_on_second_side()
      and due.any(card => {
        card.contrast == revisit.contrast
          and card.is_new_miss == is_new_miss_due
          and due.all(other => other.is_new_miss != is_new_miss_due or card.due <= other.due)
      })
      and (@reading, @focus, @day) == (before.reading, before.focus, before.day)
      and @chosen_place == before.chosen_place
    none => not is_new_miss_due
      and (due.is_empty() or not has_room)
      and @reading == Reading(place, @reading.cast, before.focus, seed)
      and @focus == :anything
      and @chosen_place is none
      and if before.chosen_place is none and before.reading.place == :bedroom {
        @day == before.day + 1
      } else {
        (@day, @reading.cast.hero) == (before.day, before.reading.cast.hero)
      }
  }
}

// A whole revisit passes its pair just if she misses neither side. The wrong one of "a" and "an"
// isn't a miss, since that's the other skill.
pub fn a_pass_needs_both_sides(
  take drill: Drill,
  first: Article,
  second: Article,
  reply: Bool,
  seed: Int,
) -> ProofOnly<Bool> {
  require drill.phase == :choosing and drill.is_at_a_beginning()
  claim result

  revisit = copy drill.revisit else return proof_only(true)
  (pair, before, now) = (revisit.contrast, copy drill.deck, drill.gaps_answered())
  drill.choose(first)
  drill.reply(reply)
  drill.go_on(seed)
  if verdict(revisit.side(false), first) == :miss {
    return proof_only(
      drill.deck.follows_miss(before, pair, now + 1, is_in_story: false)
        and drill.is_at_a_beginning()
    )
  }

  // She's now on the other side of the same pair, and the deck is as it was.
  prove drill.phase == :choosing and drill.deck == before and drill.gaps_answered() == now + 1
  prove drill.revisit is some(next)
    and next.contrast == pair
    and next.is_on_second_side()
    and drill.puzzle() == revisit.side(true)
  drill.choose(second)

  // Her second answer settles the deck, and the steps after it leave that alone.
  spec marked_deck = drill.deck
  prove if verdict(revisit.side(true), second) == :miss {
    marked_deck.follows_miss(before, pair, now + 2, is_in_story: false)
  } else {
    marked_deck.follows_pass(before, pair, now + 2)
  }

  drill.reply(reply)
  drill.go_on(seed)
  prove drill.deck == marked_deck and drill.is_at_a_beginning()
  proof_only(
    drill.is_at_a_beginning()
      and if verdict(revisit.side(true), second) == :miss {
        drill.deck.follows_miss(before, pair, now + 2, is_in_story: false)
      } else {
        drill.deck.follows_pass(before, pair, now + 2)
      }
  )
}
