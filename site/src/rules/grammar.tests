import ./samples { drops, has_one, has_some, has_three, in_plural, in_the, spills }

test "a new thing takes a or an, and new stuff takes nothing" {
  expect drops([], :key).answers() == [:a]
  expect drops([in_the(:street), has_one(:key)], :egg).answers() == [:an]
  expect drops([in_the(:street)], :money).answers() == [:nothing]
}

test "whatever was mentioned takes the, however long ago" {
  opening = [in_the(:street), has_one(:key), has_one(:money), has_one(:cake), has_one(:egg)].list()
  expect drops(opening, :key).answers() == [:the]
  expect drops(opening, :money).answers() == [:the]
  expect drops(opening, :cake).answers() == [:the]
}

test "a gap that's been filled is a mention too" {
  first = drops([], :rice).gap.filled(:nothing)
  expect first.text() == "Olia drops rice."
  expect drops([first], :rice).answers() == [:the]
}

test "one of three takes a, until the story has picked one out" {
  puzzle = drops([has_three(:apple)], :apple)
  expect puzzle.answers() == [:an]
  expect drops([has_three(:apple), puzzle.gap.filled(:an)], :apple).answers() == [:the]
}

test "a thing is unique only as long as the story leaves it so" {
  expect drops([], :sun).answers() == [:the]
  expect drops([has_three(:sun)], :sun).answers() == [:a]
  expect drops([in_the(:classroom)], :clock).answers() == [:the]
  expect drops([in_the(:street)], :clock).answers() == [:a]
  expect drops([in_the(:classroom), in_the(:street)], :clock).answers() == [:a]
}

test "where two articles are natural, both count" {
  expect drops([in_the(:classroom)], :window).answers() == [:a, :the]
  expect drops([in_the(:canteen)], :salt).answers() == [:the, :nothing]
  expect drops([in_the(:canteen)], :ice_cream).answers() == [:an, :nothing]
  expect drops([has_three(:cake)], :cake).answers() == [:a, :nothing]
  expect spills([has_one(:rice)], :rice).answers() == [:the, :nothing]
  expect spills([has_one(:egg)], :egg).answers() == [:the]
}

test "a or an follows the sound of the next word, and not its spelling or the noun" {
  expect drops([], :uniform).answers() == [:a]
  expect drops([], :hourglass).answers() == [:an]
  expect drops([], :apple, adjective: :ukrainian).answers() == [:a]
  expect drops([], :letter, adjective: :honest).answers() == [:an]
}

test "a line that brings a thing in reads as English" {
  expect has_one(:x_ray).text() == "Olia has an X-ray."
  expect has_one(:rice).text() == "Olia has some rice."
  expect has_some(:apple).text() == "Olia has some apples."
  expect has_three(:bus).text() == "Olia has three buses."
  expect in_the(:canteen).text() == "Olia is in the canteen."
}

test "a plural takes nothing until a line has it in the plural, and then the" {
  expect in_plural(drops([], :apple)).answers() == [:nothing]
  expect in_plural(drops([has_one(:apple), has_some(:pear)], :apple)).answers() == [:nothing]

  mention =
    each(has_some(:apple), has_three(:apple), in_plural(drops([], :apple)).gap.filled(:nothing))
  expect in_plural(drops([mention], :apple)).answers() == [:the]
  expect in_plural(spills([mention], :apple)).answers() == [:the, :nothing]
  expect drops([mention], :apple).answers() == [:an]
}

test "a plural that's usual in the place takes the too, even after one has been mentioned" {
  expect in_plural(drops([in_the(:street)], :window)).answers() == [:nothing]
  expect in_plural(drops([in_the(:kitchen)], :window)).answers() == [:the, :nothing]
  expect in_plural(drops([in_the(:kitchen), has_one(:window)], :window)).answers()
    == [:the, :nothing]
  expect in_plural(drops([in_the(:kitchen), has_some(:window)], :window)).answers() == [:the]
}

test "the latest mention decides a singular, and any plural one decides a plural" {
  picked = [has_three(:apple), drops([], :apple).gap.filled(:an)].list()
  expect drops(picked, :apple).answers() == [:the]
  apples = in_plural(drops(picked, :apple))
  expect apples.answers() == [:the]
  expect picked.map(line => apples.is_clue(line)) == [true, false]
  expect drops(picked + [apples.gap.filled(:the)], :apple).answers() == [:an]
}
