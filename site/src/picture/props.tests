import ../rules/samples { has_one, has_three, in_the }

test "three of a thing are drawn as three, once, and a fixture keeps its spot when it's mentioned" {
  lines = [in_the(:street), has_three(:cat), has_one(:cat), has_one(:sun), has_one(:key)]
  drawn = props(:street, lines)
    .map(prop => "{prop.name()} x{prop.count} {prop.spot.x} {prop.is_mentioned}")
  expect drawn == ["bus x1 415 false", "sun x1 536 true", "cats x3 282 true", "key x1 371 true"]
}
