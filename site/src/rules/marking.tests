import ./samples { drops, has_one, has_some, has_three, in_plural, in_the, spills }

test "the wrong one of a and an is only a slip of sound where one of them belongs" {
  expect verdict(drops([], :egg), :an) == :right
  expect verdict(drops([], :egg), :a) == :wrong_sound
  expect verdict(drops([has_one(:egg)], :egg), :a) == :miss
  expect verdict(drops([], :oil), :a) == :miss
}

test "counting stuff brings a question about the noun" {
  puzzle = drops([], :money)
  expect question(puzzle, :a) == :can_you_count_it
  expect diagnose(puzzle, :a, true) == :noun
  expect diagnose(puzzle, :a, false) == :slip
}

test "the for something new brings a question about the story" {
  puzzle = drops([has_one(:egg)], :key)
  expect question(puzzle, :the) == :was_it_mentioned
  expect diagnose(puzzle, :the, true) == :situation
  expect diagnose(puzzle, :the, false) == :slip
}

test "where either could be at fault, the reply tells them apart" {
  puzzle = drops([has_one(:key)], :key)
  expect question(puzzle, :nothing) == :can_you_count_it
  expect diagnose(puzzle, :nothing, false) == :noun
  expect diagnose(puzzle, :nothing, true) == :situation
}

test "a unique thing, or one of three, brings a question about how many there are" {
  clock = drops([in_the(:kitchen)], :clock)
  expect question(clock, :a) == :is_there_only_one
  expect question(clock, :nothing) == :is_there_only_one
  expect diagnose(clock, :a, false) == :situation

  suns = drops([has_three(:sun)], :sun)
  expect question(suns, :the) == :is_there_only_one
  expect diagnose(suns, :the, true) == :situation
  expect diagnose(suns, :the, false) == :slip
}

test "a for stuff isn't put down to the situation where nothing would have been right" {
  puzzle = spills([has_one(:rice)], :rice)
  expect puzzle.answers() == [:the, :nothing] and question(puzzle, :a) == :can_you_count_it
  expect diagnose(puzzle, :a, true) == :noun
  expect diagnose(puzzle, :a, false) == :slip
}

test "a or an before a plural is a miss, and brings the question whether it's plural" {
  choice = each(Article.a, Article.an)
  (puzzle, left) = each(
    (drops([], :egg), Cause.slip),
    (drops([has_some(:egg)], :egg), Cause.situation),
    (spills([has_some(:egg)], :egg), Cause.slip),
    (drops([in_the(:kitchen)], :window), Cause.slip),
  )
  plural = in_plural(puzzle)
  expect verdict(plural, choice) == :miss and question(plural, choice) == :is_it_plural
  expect diagnose(plural, choice, false) == :noun and diagnose(plural, choice, true) == left
}

test "nothing for one of several brings that question too, where the true reply is no" {
  puzzle = drops([each(has_some(:egg), has_three(:egg))], :egg)
  expect question(puzzle, :nothing) == :is_it_plural
  expect diagnose(puzzle, :nothing, true) == :noun and diagnose(puzzle, :nothing, false) == :slip
}

test "one egg doesn't mean that the story has told us about these eggs" {
  puzzle = in_plural(drops([has_one(:egg)], :egg))
  expect question(puzzle, :the) == :was_it_mentioned
  expect diagnose(puzzle, :the, true) == :situation and diagnose(puzzle, :the, false) == :slip
}
