import ./samples { drops, has_one, has_three, in_the, spills }

test "a new thing takes a or an, and new stuff takes nothing" {
  expect drops([], :key).answers() == [:a]
  expect drops([in_the(:street), has_one(:key)], :egg).answers() == [:an]
  expect drops([in_the(:street)], :money).answers() == [:nothing]
}

test "whatever was mentioned takes the, however long ago" {
  opening = [in_the(:street), has_one(:key), has_one(:money), has_one(:cake), has_one(:egg)].list()
  expect drops(opening, :key).answers() == [:the]
  expect drops(opening, :money).answers() == [:the]
  expect drops(opening, :cake).answers() == [:the]
}

test "a gap that's been filled is a mention too" {
  first = drops([], :rice).gap.filled(:nothing)
  expect first.text() == "Olia drops rice."
  expect drops([first], :rice).answers() == [:the]
}

test "one of three takes a, until the story has picked one out" {
  puzzle = drops([has_three(:apple)], :apple)
  expect puzzle.answers() == [:an]
  expect drops([has_three(:apple), puzzle.gap.filled(:an)], :apple).answers() == [:the]
}

test "a thing is unique only as long as the story leaves it so" {
  expect drops([], :sun).answers() == [:the]
  expect drops([has_three(:sun)], :sun).answers() == [:a]
  expect drops([in_the(:classroom)], :clock).answers() == [:the]
  expect drops([in_the(:street)], :clock).answers() == [:a]
  expect drops([in_the(:classroom), in_the(:street)], :clock).answers() == [:a]
}

test "where two articles are natural, both count" {
  expect drops([in_the(:classroom)], :window).answers() == [:a, :the]
  expect drops([in_the(:canteen)], :salt).answers() == [:the, :nothing]
  expect drops([in_the(:canteen)], :ice_cream).answers() == [:an, :nothing]
  expect drops([has_three(:cake)], :cake).answers() == [:a, :nothing]
  expect spills([has_one(:rice)], :rice).answers() == [:the, :nothing]
  expect spills([has_one(:egg)], :egg).answers() == [:the]
}

test "a or an follows the sound of the next word, and not its spelling or the noun" {
  expect drops([], :uniform).answers() == [:a]
  expect drops([], :hourglass).answers() == [:an]
  expect drops([], :apple, adjective: :ukrainian).answers() == [:a]
  expect drops([], :letter, adjective: :honest).answers() == [:an]
}

test "a line that brings a thing in reads as English" {
  expect has_one(:x_ray).text() == "Olia has an X-ray."
  expect has_one(:rice).text() == "Olia has some rice."
  expect has_three(:bus).text() == "Olia has three buses."
  expect in_the(:canteen).text() == "Olia is in the canteen."
}
