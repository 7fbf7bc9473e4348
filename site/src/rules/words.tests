// A slip in a word's listed sound shows up here, as a word that's missing or one too many.
test "just these words sound unlike their first letter" {
  nouns = Noun.all.filter(noun => Phrase { noun }.has_misleading_spelling())
  expect nouns.map(noun => noun.word).join(", ")
    == "hourglass, MP3 player, UFO, ukulele, unicorn, uniform, X-ray"

  adjectives = Adjective.all.filter(adjective => {
    Phrase { noun: :book, adjective }.has_misleading_spelling()
  })

  expect adjectives.map(adjective => adjective.word).join(", ")
    == "European, honest, one-pound, Ukrainian, useful"
}

test "the first sound is the adjective's, if there is one" {
  expect Phrase { noun: :apple }.first_sound().is_vowel
  expect not Phrase { noun: :apple, adjective: :red }.first_sound().is_vowel
  expect Phrase { noun: :key, adjective: :old }.first_sound().is_vowel
  expect Phrase { noun: :key, adjective: :old }.text() == "old key"
}

test "plurals are spelled properly" {
  nouns: List<Noun> = [:key, :bus, :atlas, :teddy, :dictionary, :scarf, :x_ray, :head_teacher]
  expect nouns.map(noun => noun.plural()).join(", ")
    == "keys, buses, atlases, teddies, dictionaries, scarves, X-rays, head teachers"

  odd: List<Noun> = [:goose, :mouse, :strawberry, :tomato, :avocado, :scissors]
  expect odd.map(noun => noun.plural()).join(", ")
    == "geese, mice, strawberries, tomatoes, avocados, scissors"
}
