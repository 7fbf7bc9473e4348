// What a pupil sees at a plural, and at one thing out of several.
import test_tabs { BrowserTab, css }
import ./pupil { answer, coach_says, last_lines, open_at, play_until, saved, scores, story }
import ./rules/drill { Drill }
import ./rules/samples { gaps_of }

with test_tabs

// Olia's next story gap that has these words just above it and in it.
fn reach(take drill: Drill, lines: Str) -> Drill {
  play_until(drill, it => it.revisit is none and last_lines(it).ends_with(lines))
}

fn at_new_apples() -> Drill {
  play_until(Drill(), drill => {
    last_lines(drill).ends_with("Olia washes ? apples.")
      and drill.puzzle().standing() == :new
      and drill.reading.to_come.first()?.gap.phrase == drill.puzzle().gap.phrase
  })
}

fn accepted(tab: BrowserTab) -> List<Text> { tab.texts(css(".accepted")) }

fn retold(tab: BrowserTab) -> List<Text> { tab.texts(css(".retold li"))[1..] }

const slip = "You knew that! Only the little word slipped."
const apples_are_plural = "“apples” is plural: one apple, two apples."

test "new apples take nothing and then the, and are scored only for meaning" {
  drill = at_new_apples()
  (meaning, sound) = (drill.scores.meaning.tried, drill.scores.sound.tried)
  tab = open_at(drill)
  expect tab.texts(css(".word-card :is(b, .ukrainian)")) == ["apples", "яблука"]
  expect tab.count(css(".word-card .several span")) == 3
  tab.click("nothing")
  expect accepted(tab) == ["nothing"]
  expect coach_says(tab) == ["Yes!", "They’re new, and the word is plural: nothing."]
  expect tab.texts(css(".picture .tag")).has("apples")
  expect tab.texts(css(".picture .emoji")).count(emoji => emoji == "🍎") == 3

  tab.click("Next")
  expect story(tab).last() == "Olia puts ? apples in her lunch box."
  tab.click("the")
  expect accepted(tab) == ["the"]
  expect coach_says(tab) == ["Yes!", "We already know these apples: “the”."]
  expect scores(tab) == ["{meaning + 2} of {meaning + 2} right", "{sound} of {sound} right"]
}

test "an apples brings the question about plurals, and no tip about the sound" {
  (reply, finding, plurals_next) = each(("No", "It was the noun.", 2), ("Yes", slip, 1))
  tab = open_at(at_new_apples())
  sound = scores(tab)[1]
  tab.click("an")
  expect coach_says(tab)[1..] == ["Is “apples” a plural word?", "Yes", "No"]
    and tab.count(css(".twins")) == 0
  tab.click(reply)
  expect coach_says(tab) == [finding, apples_are_plural]
  expect retold(tab) == ["Dad gives Olia some apples.", "Olia washes the apples."]
  tab.click("Next")
  expect story(tab).has("Olia washes – apples.") and scores(tab)[1] == sound

  next = play_until(saved(tab), drill => drill.reading.place == :street).reading
  phrases = gaps_of(next).map(puzzle => puzzle.gap.phrase)
  expect Set.of(phrases.filter(phrase => phrase.is_plural())).size == plurals_next
}

test "a miss at known apples is put right, and they're new after a different opening" {
  (known, situation) = ("They were in the story before.", "It was the situation.")
  was_it_told = "Has the story told us about these apples before?"
  (choice, asked, reply, told) = each(
    ("a", "Is “apples” a plural word?", "Yes", "{situation} {apples_are_plural} {known}"),
    ("nothing", was_it_told, "No", "{situation} {known}"),
    ("nothing", was_it_told, "Yes", "{slip} {known}"),
  )
  tab = open_at(at_new_apples())
  answer(tab, ["nothing"])
  tab.click(choice)
  expect coach_says(tab)[1] == asked
  tab.click(reply)
  expect coach_says(tab).join(" ") == told
  expect retold(tab) == ["Olia washes some oranges.", "Olia puts – apples in her lunch box."]
  tab.click("Next")
  expect story(tab).has("Olia puts the apples in her lunch box.")
}

fn open_at_one_of_some() -> BrowserTab {
  open_at(reach(Drill(), "Dad gives Olia some apples. Olia washes ? apple."))
}

test "one of some apples is an apple, and a brings the tip about the sound" {
  tab = open_at_one_of_some()
  tab.click("a")
  expect accepted(tab) == ["an"] and coach_says(tab)[0].starts_with("Nearly!")
}

test "a miss at one of some apples is explained without the word three" {
  (only_one, plural) = ("Is there only one apple here?", "Is “apple” a plural word?")
  (choice, asked, reply, finding) = each(
    ("the", only_one, "Yes", "It was the situation."),
    ("the", only_one, "No", slip),
    ("nothing", plural, "Yes", "It was the noun."),
    ("nothing", plural, "No", slip),
  )
  tab = open_at_one_of_some()
  tab.click(choice)
  expect coach_says(tab)[1] == asked
  tab.click(reply)
  expect coach_says(tab)[0] == finding
  expect tab.has_text(css(".coach"), "It’s one of several")
  expect ["three", "три", "трьох"].all(word => not tab.has_text(css(".coach"), word))
}

fn open_at_shared_biscuits() -> BrowserTab {
  lines = "Olia puts the biscuits in her pocket. Later, Olia shares ? biscuits with Emma."
  tab = open_at(reach(Drill(), lines))
  expect story(tab).has("A girl gives Olia some biscuits.")
  tab
}

test "after shares, the biscuits and biscuits each count, and her own stays in the story" {
  (choice, written) = each(("the", "the"), ("nothing", "–"))
  tab = open_at_shared_biscuits()
  tab.click(choice)
  expect accepted(tab) == ["the", "nothing"]
  tab.click("Next")
  expect story(tab).has("Later, Olia shares {written} biscuits with Emma.")
}

test "shares a biscuits is a slip, and is the biscuits here and no article after a different opening" {
  tab = open_at_shared_biscuits()
  tab.click("a")
  tab.click("Yes")
  expect coach_says(tab)[0] == slip
  expect retold(tab).last() == "Later, Olia shares – biscuits with Emma."
  tab.click("Next")
  expect story(tab).has("Later, Olia shares the biscuits with Emma.")
}

// She misses the first apple each time that it comes back, so it's still waiting at the apples.
fn missed_apple_and_apples() -> Drill {
  var drill = Drill()
  drill.choose(:the)
  for seed in 0..100_000 {
    drill.reply(true)
    drill.go_on(seed)
    if drill.phase != :choosing { continue }
    if last_lines(drill).ends_with("Olia washes ? apples.") and drill.puzzle().standing() == :new {
      drill.choose(:the)
      drill.reply(true)
      drill.go_on(seed)
      return drill
    }

    drill.choose(if drill.revisit is none { drill.puzzle().best_answer() } else { :nothing })
  }

  panic("the apples never came")
}

test "a pair about apples waits apart from one about an apple, and an ends its revisit" {
  var drill = play_until(
    missed_apple_and_apples(),
    it => it.revisit is not none and it.puzzle().kind() == :plural,
  )
  if each(false, true) {
    drill.choose(drill.puzzle().best_answer())
    drill.go_on(0)
  }

  tab = open_at(drill)
  tab.click("Progress")
  expect tab.texts(css(".cards .sentence")).sorted()
    == ["Olia washes ___ apple.", "Olia washes ___ apples."]
  tab.click("Story")
  expect tab.texts(css(".word-card :is(b, .ukrainian)")) == ["apples", "яблука"]
  tab.click("an")
  tab.click("Yes")
  tab.click("Next")
  expect saved(tab).is_at_a_beginning() and not tab.has_text(css(".word-card b"), "apples")
}
