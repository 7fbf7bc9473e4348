// Each file in old_saves was written by an earlier version of the page.
import json
import test_tabs { BrowserTab, css }
import ./pupil {
  answer, articles, coach_says, miss, open_at, open_saved, play_until, saved, scores,
}
import ./rules/drill { Drill }
import ./rules/samples { both_sides, gaps_of }
import ./rules/words { Noun }
import ./stories { expect_reader_agrees, readers_objections }

with test_tabs

const saves = embed "old_saves/"

pub fn old_save(name: Str) -> Text {
  found = saves.first_where(save => save.0 == "{name}.json") else panic("there's no such save")
  found.1.utf8_lossy()
}

fn each_name() -> Text { saves[each(0..saves.size)].0.replace(".json", "") }

fn progress(tab: BrowserTab) -> List<Text> {
  tab.click("Progress")
  shown = tab.texts(css(".totals, .cards :is(.sentence, .badge)"))
  tab.click("Story")
  shown
}

fn score_in(save: json.Node, skill: Str) -> Text {
  tally = save.at("scores").at(skill)
  if tally.at("tried").int() == 0 { return "No answers yet" }
  "{tally.at("right").int()} of {tally.at("tried").int()} right"
}

// How a pair's sentence begins today.
fn mended(words: Str) -> Text {
  words.replace("Olia draws ", "Olia finds ").replace("Olia cuts ", "Olia carries ")
}

test "every old save opens with its scores and its pairs" {
  text = old_save(each_name())
  parsed = json.parse(text)
  tab = open_saved(text)
  expect scores(tab) == [score_in(parsed.root(), "meaning"), score_in(parsed.root(), "sound")]

  tab.click("Progress")
  listed = tab.texts(css(".cards .sentence"))
  for card in parsed.at("deck").at("cards").items() {
    gap = card.at("contrast").at("told").at("gap")
    before = mended(gap.at("frame").at("before").text())
    start = "{before}___ {gap.at("phrase").at("noun").text()}"
    expect listed.any(sentence => sentence.starts_with(start))
  }
}

// A story that was already begun isn't mended, so it keeps the faults that it was saved with.
fn faults_in_story(name: Str) -> List<Text> {
  match name {
    "book_after_dictionary" => ["money has two names", "money has two names"]
    "second_side_of_robots" => ["money has two names"]
    "cutting_out_mice" => ["mice should take the or nothing"]
    else => []
  }
}

test "the reader accepts the same articles as the page, at every gap that an old save holds" {
  name = each_name()
  drill = json.decode<Drill>(old_save(name))
  if drill.revisit is not none { expect_reader_agrees(drill.puzzle()) }
  for card in drill.deck.cards {
    expect_reader_agrees(card.contrast.told)
    expect_reader_agrees(card.contrast.retold)
  }

  expect gaps_of(drill.reading).flat_map(readers_objections) == faults_in_story(name)
}

test "an old save's story goes on with no plural, and the next story has one" {
  name = each_name()
  var drill = json.decode<Drill>(old_save(name))
  place = copy drill.reading.place
  drill.reply(true)

  // These two were saved at the last plural of a story that already had them.
  if name is "cutting_out_mice" | "glove_and_elephants" {
    expect drill.puzzle().kind() == :plural
    drill.choose(drill.puzzle().best_answer())
  }

  drill = play_until(drill, it => it.revisit is none and it.puzzle().kind() == :plural)
  expect drill.reading.place == place.next()
}

test "from any old save she can choose a place, and it's the same day" {
  var drill = json.decode<Drill>(old_save(each_name()))
  (day, cast) = (copy drill.day, copy drill.reading.cast)
  expect drill.chosen_place is none
  drill.choose_place(:kitchen, 1)
  drill.reply(true)
  drill = play_until(drill, it => it.revisit is none)
  expect (drill.day, drill.reading.cast.hero, drill.reading.place) == (day, cast.hero, :kitchen)
  expect drill.is_at_a_beginning()
}

test "an old save's pairs are all older, so a break that has had three of them ends" {
  var drill = json.decode<Drill>(old_save("refused_in_third_revisit"))
  expect drill.deck.cards.all(card => not card.is_new_miss)
  drill.go_on(1)
  drill.choose(drill.puzzle().best_answer())
  drill.go_on(1)
  expect drill.revisit is none and drill.deck.next_due(drill.gaps_answered()) is not none
}

test "the very first story is as it always was, down to its different openings" {
  expect Drill() == json.decode<Drill>(old_save("first_story"))
}

// In each, she chose nothing for one of three, and has replied to "Can you count".
test "an old save that's explaining a miss still gives the cause that was counted" {
  (text, finding) = each(
    (old_save("counted_one_of_three"), "You knew that! Only the little word slipped."),
    (old_save("uncounted_one_of_three"), "It was the noun."),
  )
  expect coach_says(open_saved(text))[0] == finding
}

// What the page's first version saved, after "nothing" and "Yes" at "Olia opens ? window".
test "an old save opens with its scores, and its sentence waiting" {
  tab = open_saved(old_save("missed_window"))
  expect scores(tab) == ["5 of 6 right", "2 of 2 right"]
  expect articles(tab, ".coach") == ["a", "the"] and articles(tab, ".notebook") == ["a"]
  tab.click("Progress")
  expect tab.texts(css(".totals")) == ["1 waiting, 0 learned"]
  expect tab.texts(css(".cards .sentence")) == ["Olia opens ___ window."]
}

test "in a pair that's already saved, both count after shares, where the popcorn was mentioned" {
  var drill = json.decode<Drill>(old_save("shares_popcorn"))
  drill.go_on(1)
  tab = open_at(drill)
  expect tab.texts(css(".revisit .current li"))[1..]
    == ["Danylo puts – popcorn in his pocket.", "Later, Danylo shares ? popcorn with Sam."]
  tab.click(each("the", "nothing"))
  expect tab.texts(css(".accepted")) == ["the", "nothing"]

  tab.click("Next")
  expect tab.texts(css(".revisit .current li"))[1] == "Danylo puts some chocolate in his pocket."
  tab.click("nothing")
  expect tab.texts(css(".accepted")) == ["nothing"]
}

test "a save that's in the middle of a miss that now counts opens with her answer praised" {
  (text, other) = each(
    (old_save("refused_paint"), "“the”"),
    (old_save("refused_ball"), "“a”"),
    (old_save("refused_in_third_revisit"), "“the”"),
  )
  tab = open_saved(text)
  expect coach_says(tab)[0] == "Yes! And {other} is right here too."
  tab.click("Next")
  expect tab.is_enabled("the")
}

test "a pair that an old save has from each side is listed once" {
  tab = open_saved(old_save("email_twice"))
  expect progress(tab)[1..] == ["Taras sends ___ email to Grandpa.", "0 of 2"]
}

test "the glove's and the elephants' pairs open mended, with her scores and passes" {
  tab = open_saved(old_save("glove_and_elephants"))
  expect scores(tab) == ["11 of 13 right", "3 of 3 right"]
  expect progress(tab) == [
    "2 waiting, 0 learned",
    "Olia carries ___ elephants to her desk.",
    "0 of 2",
    "Emma puts ___ rubbish in a big bag.",
    "1 of 2",
  ]
}

fn until_revisit_of(take drill: Drill, noun: Noun) -> Drill {
  play_until(drill, it => it.revisit is not none and it.puzzle().noun() == noun)
}

fn sides(drill: Drill) -> List<Text> {
  both_sides(drill.revisit?.contrast else panic("there's no revisit"))
}

test "each of them comes back in its turn, and one more pass makes the rubbish learned" {
  var drill = json.decode<Drill>(old_save("glove_and_elephants"))
  expect drill.deck.cards.map(card => (card.due, card.is_new_miss)) == [(26, false), (17, true)]

  // Her story has eight gaps, after the 13 that she has answered.
  drill = until_revisit_of(drill, :elephant)
  expect drill.gaps_answered() == 21
    and sides(drill) == [
      "Olia and Emma are in the classroom. Olia finds elephants in a toy box. "
        + "Olia carries the elephants to her desk.",
      "Olia and Emma are in the classroom. Olia finds some mice in a toy box. "
        + "Olia carries elephants to her desk.",
    ]

  drill = until_revisit_of(drill, :rubbish)
  expect drill.reading.place == :playground
    and sides(drill) == [
      "Olia and Emma are outside in the playground. Olia picks up the rubbish. "
        + "Emma puts the rubbish in a big bag.",
      "There is an owl in a tree. Emma puts rubbish in a big bag.",
    ]

  drill = play_until(drill, it => it.revisit is none)
  expect drill.deck.learned == 1 and drill.deck.cards.size == 1
}

test "a question in the glove's revisit goes on, about the mended pair" {
  tab = open_saved(old_save("asked_about_the_glove"))
  expect coach_says(tab)[1] == "Has the story told us about this rubbish before?"
  tab.click("Yes")
  expect tab.texts(css(".told li"))[0] == "There is an owl in a tree."
  expect not tab.screen().contains("glove") and progress(tab)[0] == "1 waiting, 0 learned"
}

test "a pair that's mended halfway through its revisit can still be passed" {
  tab = open_saved(old_save("second_side_of_robots"))
  expect tab.texts(css(".revisit .current li"))[1..]
    == ["Emma hides some robots for a game.", "Olia finds ? robots in a toy box."]
  answer(tab, ["the"])
  expect progress(tab) == ["1 waiting, 0 learned", "Olia finds ___ robots in a toy box.", "1 of 2"]
}

test "an early pair no longer has a dictionary before a new book" {
  drill = until_revisit_of(json.decode<Drill>(old_save("book_after_dictionary")), :book)
  expect sides(drill)[1] == "Olia and Grace are in the classroom. Olia shows a book to everyone."
}

test "a story that's already begun finishes as it was, and its pair can be learned" {
  tab = open_saved(old_save("cutting_out_mice"))
  expect tab.texts(css(".gapped")) == ["Olia cuts ? mice out of paper."]
  miss(tab, "nothing", "Yes")
  expect play_until(saved(tab), drill => drill.deck.learned == 1).deck.cards.is_empty()
}
