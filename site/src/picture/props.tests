import ../rules/samples { has_one, has_some, has_three, in_the }

test "three of a thing are drawn as three, once, and a fixture keeps its spot when it's mentioned" {
  lines = [in_the(:street), has_three(:cat), has_one(:cat), has_one(:sun), has_one(:key)]
  drawn = props(:street, lines)
    .map(prop => "{prop.name()} x{prop.count} {prop.spot.x} {prop.is_mentioned}")
  expect drawn == ["bus x1 415 false", "sun x1 536 true", "cats x3 282 true", "key x1 371 true"]
}

test "a plural is drawn as several, and five things take no more room than four" {
  lines = [
    has_some(:cat), has_one(:cat), has_one(:key), has_some(:egg), has_one(:rice), has_one(:pen),
  ]
  expect props(:street, lines[..5])[2..].map(prop => prop.spot.x) == [282, 371, 460, 549]
  drawn = props(:street, lines)[2..].map(prop => "{prop.name()} x{prop.count} {prop.spot.x}")
  expect drawn == ["cats x3 282", "key x1 348", "eggs x3 414", "rice x1 480", "pen x1 546"]
}
