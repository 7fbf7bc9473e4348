import ./samples { drops }

test "a for an loses a mark for sound, and earns one for meaning" {
  scores = Scores {}.after(drops([], :egg), :a)
  expect scores.meaning == Tally { right: 1, tried: 1 }
  expect scores.sound == Tally { right: 0, tried: 1 }
}

test "sound isn't scored where neither a nor an belongs, or neither was chosen" {
  scores =
    Scores {}.after(drops([], :sun), :a).after(drops([], :egg), :the).after(drops([], :sun), :the)
  expect scores.meaning == Tally { right: 1, tried: 3 }
  expect scores.sound == Tally {}
}
