// How a drill is saved, and how each earlier version's save is brought up to date, newest first.
part of drill

pub Drill is Json {
  is_saved = true
  version = 4

  // The third version's pairs may mark good English wrong. One that's on the page is mended too, so
  // that her answers still count for its card. Her story is left to finish as it was.
  fn upgrade(take old: DrillV3) -> Drill {
    Drill {
      day: old.day,
      reading: old.reading,
      revisit: old.revisit.map(open => mended_revisit(open)),
      revisits_since_story: old.revisits_since_story,
      new_misses_since_story: old.new_misses_since_story,
      deck: mended_deck(old.deck),
      phase: old.phase,
      scores: old.scores,
      causes: old.causes,
      focus: old.focus,
      chosen_place: old.chosen_place,
    }
  }
}

type DrillV3 {
  day: Size = 1,
  reading: Reading,
  revisit: Revisit? = none,
  revisits_since_story: Int = 0,
  new_misses_since_story: Int = 0,
  deck: Deck = Deck(),
  phase: Phase = :choosing,
  scores: Scores = Scores {},
  causes: Causes = Causes {},
  focus: Focus = :anything,
  chosen_place: Place? = none,
}
  claim if @revisit is some(revisit) {
    @phase.fits(revisit.puzzle()) and @phase is not :story_over(_)
  } else {
    @phase.fits(@reading.puzzle)
  }

pub DrillV3 is Json {
  version = 3

  // For one of three, the second version asked "Can you count it?", whose true reply is yes.
  // Today's question has the opposite one, so her reply is turned round, to stay as right as it
  // was.
  fn upgrade(take old: DrillV2) -> DrillV3 {
    puzzle = puzzle_on_page(old.reading, old.revisit)
    phase = match old.phase {
      :explained(choice, reply) if question(puzzle, choice) == :is_it_plural =>
        Phase.explained(choice, not reply)
      else => old.phase
    }

    DrillV3 {
      day: old.day,
      reading: old.reading,
      revisit: old.revisit,
      revisits_since_story: old.revisits_since_story,
      new_misses_since_story: old.new_misses_since_story,
      deck: old.deck,
      phase,
      scores: old.scores,
      causes: old.causes,
      focus: old.focus,
    }
  }
}

type DrillV2 {
  day: Size = 1,
  reading: Reading,
  revisit: Revisit? = none,
  revisits_since_story: Int = 0,
  new_misses_since_story: Int = 0,
  deck: Deck = Deck(),
  phase: Phase = :choosing,
  scores: Scores = Scores {},
  causes: Causes = Causes {},
  focus: Focus = :anything,
}
  claim @phase.fits(puzzle_on_page(@reading, @revisit))
  claim @phase is not :story_over(_) or @revisit is none

pub DrillV2 is Json {
  version = 2

  // The first version may be asking about a "miss" that now counts, such as "wipes paint". She's
  // then told that she was right. Her scores and her pairs stay as they were saved.
  fn upgrade(take old: DrillV1) -> DrillV2 {
    puzzle = puzzle_on_page(old.reading, old.revisit)
    phase = match old.phase {
      :questioned(choice) | :explained(choice, _) if not old.phase.fits(puzzle) =>
        Phase.marked(choice)
      else => old.phase
    }

    DrillV2 {
      day: old.day,
      reading: old.reading,
      revisit: old.revisit,
      revisits_since_story: old.revisits_since_story,
      deck: old.deck,
      phase,
      scores: old.scores,
      causes: old.causes,
      focus: old.focus,
    }
  }
}

// This keeps Drill's claim about the phase, apart from the part that the upgrade mends.
type DrillV1 {
  day: Size = 1,
  reading: Reading,
  revisit: Revisit? = none,
  revisits_since_story: Int = 0,
  deck: Deck = Deck(),
  phase: Phase = :choosing,
  scores: Scores = Scores {},
  causes: Causes = Causes {},
  focus: Focus = :anything,
}
  where match phase {
    :marked(_) => phase.fits(puzzle_on_page(reading, revisit))
    :story_over(_) => revisit is none
    else => true
  }

pub DrillV1 is Json
