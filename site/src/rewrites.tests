// The different opening that a miss shows, in a story and in a revisit.
import json
import test_tabs { BrowserTab, css, open_tab }
import ./old_saves { old_save }
import ./pupil {
  answer, articles, coach_says, last_lines, open_at, play_until, saved, saved_text, scores, story,
}
import ./rules/drill { Drill }

with test_tabs

test "after the question, the same sentence is shown with an opening that changes its answer" {
  tab = open_tab("/")
  tab.click("the")
  tab.click("Yes")
  expect tab.texts(css(".told li"))
    == ["It is morning. Olia is in the kitchen.", "Olia washes the an apple."]
  expect tab.texts(css(".told del")) == ["the"]
  expect tab.texts(css(".retold li")) == [
    "It is morning. Olia is in the kitchen.",
    "Dad gives Olia an apple.",
    "Olia washes the apple.",
  ]
  expect tab.texts(css(".because .english")) == [
    "It’s new, we can count it, and it isn’t plural: “a” or “an”.",
    "We already know this apple: “the”.",
  ]
}

test "a unique thing is rewritten as one of three" {
  tab = open_tab("/")
  answer(tab, ["an", "the", "nothing", "the", "a", "a", "a"])
  tab.click("a")
  expect coach_says(tab)[1] == "Is there only one clock here?"
  tab.click("No")
  expect tab.texts(css(".retold li"))
    == ["Olia is in a little shop with three clocks.", "Olia looks at a clock."]
  expect tab.texts(css(".sketch")) == ["🕗", "🕗🕗🕗"]
}

fn miss_the_window() -> BrowserTab {
  tab = open_tab("/")
  answer(tab, ["an", "the", "nothing", "the", "a"])
  tab.click("nothing")
  tab.click("Yes")
  tab
}

test "a missed window is a window in the story, and the window after a different opening" {
  tab = miss_the_window()
  expect tab.texts(css(".told li"))
    == ["It is morning. Olia is in the kitchen.", "Olia opens nothing a window."]
  expect tab.texts(css(".told .also")) == ["Both are right here: a / the"]
  expect tab.texts(css(".retold li"))[1..]
    == ["Someone points at a window.", "Olia opens the window."]
  expect story(tab)[6] == "Olia opens nothing a window."
  expect scores(tab) == ["5 of 6 right", "2 of 2 right"]
  tab.click("Next")
  expect story(tab)[6] == "Olia opens a window."
}

test "missed salt has no article in the canteen, and is the salt after a different opening" {
  tab = open_at(play_until(Drill(), drill => drill.puzzle().noun() == :salt))
  tab.click("a")
  tab.click("No")
  expect articles(tab, ".notebook") == ["–"] and articles(tab, ".told") == ["–"]
  expect articles(tab, ".retold") == ["the"]
}

// The window's pair as it comes back, from a new miss and from an old save, in either order.
fn window_revisit(starts_retold: Bool) -> BrowserTab {
  text = if each(true, false) { old_save("missed_window") } else { saved_text(miss_the_window()) }

  var drill = play_until(json.decode<Drill>(text), it => {
    it.reading.place == :street and it.reading.to_come.is_empty()
  })

  drill.choose(drill.puzzle().best_answer())
  drill.go_on(0)
  drill.go_on(if starts_retold { 0 } else { 1 })
  open_at(drill)
}

test "a miss on a revisit's first side shows both articles" {
  (starts_retold, here, there) = each((false, "a", "the"), (true, "the", "a"))
  tab = window_revisit(starts_retold)
  tab.click("nothing")
  tab.click("Yes")
  expect articles(tab, ".coach") == [here, there] and articles(tab, ".revisit") == [here]
  expect tab.texts(css(".coach .also")) == ["Both are right here: a / the"]
}

test "a miss on a revisit's second side shows both articles, whichever she put in the first" {
  (starts_retold, first) = each((false, "a"), (false, "the"), (true, "the"))
  (here, there) = if starts_retold { ("a", "the") } else { ("the", "a") }
  tab = window_revisit(starts_retold)
  answer(tab, [first])
  tab.click("nothing")
  expect articles(tab, ".revisit") == [first]
  tab.click("Yes")
  expect articles(tab, ".coach") == [here, there] and articles(tab, ".revisit") == [there, here]
  expect tab.texts(css(".revisit .also")) == ["Both are right here: a / the"]
}

test "in a revisit, both natural articles count, and the page says so" {
  (first, other) = each(("a", "the"), ("the", "a"))
  tab = window_revisit(false)
  tab.click(first)
  expect coach_says(tab)[0] == "Yes! And “{other}” is right here too."
  tab.click("Next")
  tab.click("the")
  expect articles(tab, ".revisit") == [first, "the"]
  expect tab.texts(css(".revisit .also")) == ["Both are right here: a / the"]
  tab.click("Progress")
  expect tab.texts(css(".cards .badge")) == ["1 of 2"]
}

fn expect_nothing_that_could_be_rubbish(opening: [Text]) {
  expect not opening.is_empty()
  for word in ["glove", "drops", "picks up", "throws"] {
    expect opening.filter(line => line.contains(word)) == []
  }
}

test "rubbish is made new by an opening in which nothing is dropped or picked up" {
  lines = each(
    "Olia picks up the rubbish. Emma puts ? rubbish in a big bag.",
    "Someone drops some rubbish. Olia picks up ? rubbish.",
  )
  tab = open_at(play_until(Drill(), drill => last_lines(drill) == lines))
  tab.click("nothing")
  tab.click("Yes")
  opening = tab.texts(css(".retold li:not(.gapped)"))
  expect_nothing_that_could_be_rubbish(opening)
  expect articles(tab, ".retold") == ["–"] and tab.count(css(".also")) == 0

  back = play_until(saved(tab), drill => drill.revisit?.contrast.retold == drill.puzzle())
  tab.store(:local, "drill", json.encode(back))
  expect tab.texts(css(".revisit .current li:not(.gapped)")) == opening
  tab.click("nothing")
  expect tab.texts(css(".accepted")) == ["nothing"]
}

test "music that she has made up takes only the, and nothing after just the line about the bedroom" {
  lines = "Olia makes up some music. Olia records ? music on her tablet."
  tab = open_at(play_until(Drill(), drill => last_lines(drill) == lines))
  tab.click("nothing")
  expect coach_says(tab)[1] == "Has the story told us about this music before?"
  tab.click("Yes")
  expect coach_says(tab)[0] == "You knew that! Only the little word slipped."
  expect tab.texts(css(".retold li"))
    == ["It is evening. Olia is upstairs in the bedroom.", "Olia records – music on her tablet."]
  expect tab.count(css(".also")) == 0
  tab.click("Next")
  expect story(tab).has("Olia records the music on her tablet.")
}
