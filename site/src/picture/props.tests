import ../rules/cast { Cast }
import ../rules/composer { Focus }
import ../rules/reading { Reading }
import ../rules/samples { gaps_of, has_one, has_some, has_three, in_the }

test "three of a thing are drawn as three, once, and a fixture keeps its spot when it's mentioned" {
  lines = [in_the(:street), has_three(:cat), has_one(:cat), has_one(:sun), has_one(:key)]
  drawn = props(:street, lines)
    .map(prop => "{prop.name()} x{prop.count} {prop.spot.x} {prop.is_mentioned}")
  expect drawn == ["bus x1 415 false", "sun x1 536 true", "cats x3 282 true", "key x1 371 true"]
}

test "a plural is drawn as several, and five things take no more room than four" {
  lines = [
    has_some(:cat), has_one(:cat), has_one(:key), has_some(:egg), has_one(:rice), has_one(:pen),
  ]
  expect props(:street, lines[..5])[2..].map(prop => prop.spot.x) == [282, 371, 460, 549]
  drawn = props(:street, lines)[2..].map(prop => "{prop.name()} x{prop.count} {prop.spot.x}")
  expect drawn == ["cats x3 282", "key x1 348", "eggs x3 414", "rice x1 480", "pen x1 546"]
}

data Area { left: Int, top: Int, right: Int, bottom: Int }

fn Area.is_clear_of(self, other: Area) -> Bool {
  @right <= other.left or other.right <= @left or @bottom <= other.top or other.bottom <= @top
}

fn tag_area(prop: Prop) -> Area {
  (left, top) = (prop.spot.x - prop.tag_width() / 2, prop.spot.tag_y - 10)
  Area { left, top, right: left + prop.tag_width(), bottom: top + 20 }
}

// The children with their arms up, and the things in the row.
const children = Area { left: 85, top: 85, right: 237, bottom: 221 }
const row_of_things = Area { left: 245, top: 132, right: 600, bottom: 189 }

fn expect_tags_clear(shown: [Prop]) {
  tags = shown.map(tag_area)
  for i, tag in tags {
    expect 0 <= tag.left and tag.right <= 600 and 0 <= tag.top and tag.bottom <= 230
    expect tag.is_clear_of(row_of_things) and tags[..i].all(other => other.is_clear_of(tag))
    if shown[i].noun == :head_teacher { expect tag.is_clear_of(children) }
  }
}

test "at every gap of many stories, each tag is in the frame, and clear of the others and the row" {
  place = each(Place.all)
  for seed in 0..500 {
    focus = Focus.all[seed % Focus.all.size]
    for puzzle in gaps_of(Reading(place, Cast { hero: :olia, friend: :emma }, focus, seed)) {
      expect_tags_clear(props(place, puzzle.opening + [puzzle.gap.filled(:the)]))
    }
  }
}

test "two long names side by side go on two levels, even in a row with room" {
  levels = props(:bedroom, [
    has_three(:invitation),
    has_some(each(Noun.dictionary, Noun.hourglass)),
  ])[4..].map(prop => prop.spot.tag_y)
  expect levels == [199, 219]
}
