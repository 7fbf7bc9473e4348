import ./places { has_only_one, usually_has }

fn sentences(place: Place) -> List<Text> {
  here = scene(place)
  fixtures = (here.unique + here.usual).flat_map(fixture => [fixture.lead_in, fixture.sentence])
  here.all_plots().flat_map(plot => [plot.lead_in, plot.first, plot.second])
    + fixtures
    + [here.setting]
}

test "every sentence has one place for its noun phrase, and not at its start" {
  for sentence in sentences(each(Place.all)) {
    expect sentence.split('_').list().size == 2 and not sentence.starts_with("_")
  }
}

// A noun in a sentence's fixed words would be a mention that the grammar can't see.
test "no listed noun hides in the fixed words" {
  for sentence in sentences(each(Place.all)) {
    words = " {sentence.lower_ascii().utf8_lossy().replace(".", " ").replace(",", " ").replace("!", " ")} "
    for noun in Noun.all {
      expect not words.contains(" {noun.word} ") and not words.contains(" {noun.plural()} ")
    }
  }
}

test "each noun belongs to one plot or fixture of a scene, and each plot has two to swap" {
  here = scene(each(Place.all))
  var nouns = (here.unique + here.usual).map(fixture => fixture.noun)
  for plot in here.all_plots() {
    own = Set.of(plot.things.map(thing => thing.noun))
    expect own.size >= 2
    expect plot.things.count(thing => thing.is_plural()) != 1
    for noun in own {
      expect not nouns.has(noun)
      nouns.push(noun)
    }
  }
}

test "the grammar agrees about what's unique or usual in each place" {
  place = each(Place.all)
  expect scene(place).unique.all(it => it.noun.kind == :unique or has_only_one(place, it.noun))
  expect scene(place).usual.all(it => usually_has(place, it.noun))
}

test "every listed noun is in some scene" {
  noun = each(Noun.all)
  expect Place.all.any(place => {
    here = scene(place)
    (here.unique + here.usual).any(fixture => fixture.noun == noun)
      or here.all_plots().any(plot => plot.things.any(thing => thing.noun == noun))
  })
}

test "no plural is of stuff or of something that the place has only one of, or looks singular" {
  place = each(Place.all)
  for thing in scene(place).all_plots().flat_map(plot => plot.things) {
    if not thing.in_plural { continue }
    expect thing.noun.kind == :countable and not has_only_one(place, thing.noun)
    expect thing.word() != thing.noun.word
  }
}
