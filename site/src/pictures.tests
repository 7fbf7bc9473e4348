// What can be seen in the story's picture, and in a word's own.
import json
import test_tabs { BrowserTab, css, open_tab, wait }
import ./picture/props { props }
import ./pupil { answer, open_saved }
import ./rules/drill { Drill }
import ./rules/places { Place }
import ./rules/samples { drops, has_one, has_some, in_the }
import ./rules/scenes { scene }
import ./rules/story { Line }
import ./rules/words { Noun }

with test_tabs

test "the picture shows what the story has introduced, and nothing ahead of it" {
  tab = open_tab("/")
  expect tab.attribute(css("svg.picture"), "aria-label")
    == "The kitchen, with: window, milk, honey, clock, door"
  expect tab.texts(css(".picture .tag")).is_empty()

  answer(tab, ["an", "the"])
  tab.click("a")
  expect tab.texts(css(".picture .tag")) == ["apple"]
  tab.click("No")
  expect tab.texts(css(".picture .tag")) == ["apple", "money"]
  expect tab.texts(css(".picture .emoji")) == ["🥛", "🍯", "🕗", "🍎", "💷"]
}

// Opens a story in this place, at a gap before `noun` that has these lines above it.
fn open_story(place: Place, lines: [Line], noun: Noun, in_plural: Bool = false) -> BrowserTab {
  var puzzle = drops([in_the(place)] + lines, noun)
  puzzle.gap.phrase.in_plural = in_plural
  open_saved(
    `{"stet_version":3,"reading":{"cast":{"hero":"olia","friend":"emma"},"to_come":[],`
      + "\"place\":\"{place.name}\",\"puzzle\":{json.encode(puzzle)}\}\}"
  )
}

// Nothing is drawn after the tags, and each name is inside its own and outside the others.
fn expect_whole_tags(tab: BrowserTab, names: [Text]) {
  wait(1s)
  expect tab.texts(css(".tag")) == names
  expect tab.count(css(".name-tag ~ :not(.name-tag)")) == 0
  (labels, words) = (tab.bounding_boxes(css(".name-tag rect")), tab.bounding_boxes(css(".tag")))
  for i, word in words {
    expect labels[i].x <= word.x and word.x + word.width <= labels[i].x + labels[i].width
    expect labels.count(label => label.overlaps(word)) == 1
  }
}

fn drawn(tab: BrowserTab, within: Str, noun: Noun) -> Int {
  tab.count(css("{within} .drawing-{noun.name}:has(path)"))
}

test "a street with the bus, a UFO, a glove, a cat, paint and balloons has six whole tags, and one glove" {
  lines = [Noun.bus, :ufo, :glove, :cat, :paint].map(has_one) + [has_some(:balloon)]
  tab = open_story(:street, lines, :glove)
  tab.resize(each(320, 1280), 640)
  expect_whole_tags(tab, ["bus", "UFO", "glove", "cat", "paint", "balloons"])
  expect drawn(tab, "svg.picture", :glove) == 1 and drawn(tab, ".word-card", :glove) == 1
}

test "every fixture's tag is whole above a full row, and hides nothing in that" {
  place = each(Place.all)
  fixtures = (scene(place).usual + scene(place).unique).map(fixture => fixture.noun)
  row = [Noun.strawberry, :feather, :ambulance, :hourglass, :dictionary]
  tab = open_story(place, fixtures.map(has_one) + row.map(has_some), :key)
  expect_whole_tags(tab, fixtures.map(noun => "{noun.word}") + row.map(noun => noun.plural()))
  things = tab.bounding_boxes(css(".thing"))[fixtures.size..]
  for tag in tab.bounding_boxes(css(".name-tag"))[..fixtures.size] {
    expect not things.any(thing => thing.overlaps(tag))
  }
}

test "a glove or a pancake is drawn once for one, and three times for several, wherever it's shown" {
  noun = each(Noun.glove, Noun.pancake)
  (in_plural, count) = each((false, 1), (true, 3))
  tab = open_story(:kitchen, [], noun, in_plural: in_plural)
  expect drawn(tab, ".word-card", noun) == count
  tab.click("the")
  tab.click("No")
  expect drawn(tab, "svg.picture", noun) == count and drawn(tab, ".retold .sketch", noun) == count
  expect not tab.is_visible(css(".told .sketch"))
  expect not tab.screen().contains(noun.picture)
  tab.click("Progress")
  expect drawn(tab, ".cards", noun) == count
}

// A finished story for each name that the picture's row can end with, when it has four things or
// five.
fn fullest_pictures() -> List<Drill> {
  var found = Map<(Text, Int), Drill>(), drill = Drill()
  for seed in 0..20_000 {
    drill.choose(drill.puzzle().best_answer())
    drill.go_on(seed)
    :story_over(choice) = drill.phase else continue
    lines = drill.puzzle().opening + [drill.puzzle().gap.filled(choice)]
    last = props(drill.reading.place, lines).last() else panic("the picture is empty")
    if last.count > 1 and last.spot.x > 500 { found[(last.name(), last.spot.x)] = drill }
  }

  expect found.any((key, _) => key.0 == "strawberries")
  found.values()
}

test "everything in the picture is inside its frame, and no tag covers another" {
  set_time_limit(5m)
  tab = open_tab("/")
  tab.resize(320, 640)
  for drill in fullest_pictures() {
    tab.store(:local, "drill", json.encode(drill))
    wait(1s)
    expect not tab.overflows_horizontally(css("html, .story-end"))
    frame = tab.bounding_box(css("svg.picture"))
    for box in tab.bounding_boxes(css("svg.picture :is(.thing, .name-tag)")) {
      expect box.x >= frame.x and box.x + box.width <= frame.x + frame.width
      expect box.y >= frame.y and box.y + box.height <= frame.y + frame.height
    }

    tags = tab.bounding_boxes(css("svg.picture .tag"))
    for i, tag in tags { expect not tags[..i].any(other => other.overlaps(tag)) }
  }
}
