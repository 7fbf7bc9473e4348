import ./samples { drops, has_one, has_some, has_three, in_plural, in_the, read_out, spills }

fn retold(puzzle: Puzzle) -> Text { read_out(contrast(puzzle).retold) }

test "a new thing is brought in earlier" {
  expect retold(drops([in_the(:street), has_one(:egg)], :key, adjective: :old))
    == "Olia is in the street. Olia finds an old key. Olia drops the old key."
  expect retold(drops([in_the(:street)], :money))
    == "Olia is in the street. Olia finds some money. Olia drops the money."
}

test "a thing that was mentioned gives way to another" {
  expect retold(drops([in_the(:street), has_one(:egg)], :egg))
    == "Olia is in the street. Olia finds a hat. Olia drops an egg."
}

test "a unique thing becomes one of three, and the reverse" {
  expect retold(drops([in_the(:kitchen)], :clock)) == "Olia finds three clocks. Olia drops a clock."
  expect retold(drops([has_three(:egg)], :egg)) == "Olia finds an egg. Olia drops the egg."
}

test "the place goes too, if it would have let the stand" {
  expect retold(drops([in_the(:canteen), has_one(:salt)], :salt))
    == "Olia finds a hat. Olia drops salt."
  expect retold(spills([in_the(:canteen)], :salt)) == "Olia finds a hat. Olia spills salt."
}

test "the story's own side keeps just the lines that matter" {
  puzzle = drops([in_the(:street), has_one(:egg), has_one(:key), has_one(:cat)], :key)
  expect read_out(contrast(puzzle).told)
    == "Olia is in the street. Olia has a key. Olia drops the key."
}

test "a sound's twin drops an adjective if that's enough, and otherwise gets one" {
  expect sound_twin(Phrase { noun: :key, adjective: :old }).text() == "key"
  expect sound_twin(Phrase { noun: :uniform }).text() == "amazing uniform"
  expect sound_twin(Phrase { noun: :egg, adjective: :enormous }).text() == "nice egg"
}

test "a plural stays a plural, whether it's brought in earlier or gives way to another" {
  expect retold(in_plural(drops([in_the(:street), has_one(:egg)], :egg)))
    == "Olia is in the street. Olia finds some eggs. Olia drops the eggs."
  expect retold(in_plural(spills([in_the(:street), has_three(:egg)], :egg)))
    == "Olia is in the street. Olia finds some hats. Olia spills eggs."
  expect retold(in_plural(drops([in_the(:playground), has_some(:ball)], :ball)))
    == "Olia finds some hats. Olia drops balls."
  expect retold(drops([has_some(:egg)], :egg)) == "Olia finds an egg. Olia drops the egg."
}

test "a missed plural that's usual in the place has no article, and has the once it's mentioned" {
  puzzle = in_plural(drops([in_the(:playground)], :ball))
  expect correction(puzzle, :a) == :nothing and contrast(puzzle).retold.answers() == [:the]
}
