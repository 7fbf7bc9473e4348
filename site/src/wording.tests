import ./rules/samples { drops, has_one, has_some, has_three, in_plural, in_the, spills }

fn told(puzzle: Puzzle, choice: Article) -> Text { fact(question(puzzle, choice), puzzle).english }

test "the fact that she's told after her reply is true of the story" {
  expect told(drops([], :rice), :a) == "We can’t count it: some rice, more rice."
  expect told(drops([], :bus), :nothing) == "We can count it: one bus, two buses."
  expect told(drops([], :key), :the) == "It wasn’t in the story before."
  expect told(drops([has_one(:key)], :key), :a) == "It was in the story before."
  expect told(drops([], :sun), :a) == "There is only one."
  expect told(drops([has_three(:sun)], :sun), :the) == "There are three."
  expect told(drops([has_some(:key)], :key), :the) == "There are several."
  expect told(drops([has_some(:key)], :key), :nothing) == "“key” isn’t plural: one key, two keys."
  expect told(in_plural(drops([], :bus)), :a) == "“buses” is plural: one bus, two buses."
  expect told(in_plural(drops([has_one(:key)], :key)), :the) == "They weren’t in the story before."
  expect told(in_plural(drops([has_some(:key)], :key)), :nothing)
    == "They were in the story before."
}

test "each explanation names just the articles that its gap accepts" {
  puzzle = each(
    drops([], :key),
    drops([], :rice),
    drops([], :cake),
    drops([], :sun),
    drops([has_one(:key)], :key),
    spills([has_one(:rice)], :rice),
    drops([has_three(:key)], :key),
    drops([in_the(:street)], :bus),
    drops([in_the(:canteen)], :salt),
    drops([has_some(:key)], :key),
    in_plural(drops([], :key)),
    in_plural(drops([has_some(:key)], :key)),
    in_plural(spills([has_some(:key)], :key)),
    in_plural(drops([in_the(:street)], :bus)),
  )
  for article in [Article.a, Article.the, Article.nothing] {
    expect why(puzzle).english.contains(quoted(article)) == puzzle.accepts(article)
  }

  expect why(puzzle).ukrainian.contains("the") == puzzle.accepts(:the)
  expect why(puzzle).ukrainian.contains("без артикля") == puzzle.accepts(:nothing)
}

test "the coach says three only if the story did" {
  (mention, english, ukrainian) =
    each((has_three(:key), "three", "трьох"), (has_some(:key), "several", "кількох"))
  said = why(drops([has_three(:egg), mention], :key))
  expect said.english.starts_with("It’s one of {english},") and said.ukrainian.contains(ukrainian)
}
