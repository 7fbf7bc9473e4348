// Try it has three cakes. No other stuff is ever in the plural.
test "just what can be counted has a plural" {
  noun = each(Noun.all)
  expect (plural_translation(noun) is not none)
    == (noun.kind is :countable | :unique or noun == :cake)
}

test "a phrase is translated in its own number" {
  expect translation(Phrase { noun: :apple }) == "яблуко"
  expect translation(Phrase { noun: :apple, in_plural: true }) == "яблука"
}
