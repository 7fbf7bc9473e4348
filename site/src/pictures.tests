// What can be seen in the story's picture, and in a word's own.
import json
import test_tabs { BrowserTab, css, wait }
import ./pupil { open_saved }
import ./rules/places { Place }
import ./rules/samples { drops, has_one, has_some, in_the }
import ./rules/scenes { scene }
import ./rules/story { Line }
import ./rules/words { Noun }

with test_tabs

// Opens a story in this place, at a gap before `noun` that has these lines above it.
fn open_story(place: Place, lines: [Line], noun: Noun) -> BrowserTab {
  puzzle = json.encode(drops([in_the(place)] + lines, noun))
  open_saved(
    `{"stet_version":3,"reading":{"cast":{"hero":"olia","friend":"emma"},"to_come":[],`
      + "\"place\":\"{place.name}\",\"puzzle\":{puzzle}\}\}"
  )
}

// Nothing is drawn after the tags, and each name is inside its own and outside the others.
fn expect_whole_tags(tab: BrowserTab, names: [Text]) {
  wait(1s)
  expect tab.texts(css(".tag")) == names
  expect tab.count(css(".name-tag ~ :not(.name-tag)")) == 0
  (labels, words) = (tab.bounding_boxes(css(".name-tag rect")), tab.bounding_boxes(css(".tag")))
  for i, word in words {
    expect labels[i].x <= word.x and word.x + word.width <= labels[i].x + labels[i].width
    expect labels.count(label => label.overlaps(word)) == 1
  }
}

test "a street with the bus, a UFO, a glove, a cat, paint and balloons has six whole tags" {
  lines = [Noun.bus, :ufo, :glove, :cat, :paint].map(has_one) + [has_some(:balloon)]
  tab = open_story(:street, lines, :glove)
  tab.resize(each(320, 1280), 640)
  expect_whole_tags(tab, ["bus", "UFO", "glove", "cat", "paint", "balloons"])
}

test "every fixture's tag is whole above a full row, and hides nothing in that" {
  place = each(Place.all)
  fixtures = (scene(place).usual + scene(place).unique).map(fixture => fixture.noun)
  row = [Noun.strawberry, :feather, :ambulance, :hourglass, :dictionary]
  tab = open_story(place, fixtures.map(has_one) + row.map(has_some), :key)
  expect_whole_tags(tab, fixtures.map(noun => "{noun.word}") + row.map(noun => noun.plural()))
  things = tab.bounding_boxes(css(".thing"))[fixtures.size..]
  for tag in tab.bounding_boxes(css(".name-tag"))[..fixtures.size] {
    expect not things.any(thing => thing.overlaps(tag))
  }
}
