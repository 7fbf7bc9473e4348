// Gaps where two articles are natural.
import test_tabs { BrowserTab, css }
import ./pupil { coach_says, last_lines, open_at, play_until, story }
import ./rules/drill { Drill }

with test_tabs

const wipes_paint = "Oh no! Olia steps in paint. Olia wipes ? paint off her shoe."

fn open_at_gap(lines: Str) -> BrowserTab {
  open_at(play_until(Drill(), drill => last_lines(drill) == lines))
}

test "after wipes, the and nothing each count, and her own stays in the story" {
  (choice, written) = each(("the", "the"), ("nothing", "–"))
  tab = open_at_gap(wipes_paint)
  tab.click(choice)
  expect tab.texts(css(".accepted")) == ["the", "nothing"]
  tab.click("Next")
  expect story(tab).has("Olia wipes {written} paint off her shoe.")
}

test "wipes a paint is a slip, and is the paint here and no article after a different opening" {
  tab = open_at_gap(wipes_paint)
  tab.click("a")
  tab.click("No")
  expect coach_says(tab)[0] == "You knew that! Only the little word slipped."
  expect tab.texts(css(".retold .gapped")) == ["Olia wipes – paint off her shoe."]
  tab.click("Next")
  expect story(tab).has("Olia wipes the paint off her shoe.")
}

test "after shares, nothing counts as well as the" {
  tab = open_at_gap("Olia puts pizza on her plate. Olia shares ? pizza with Grace.")
  tab.click("nothing")
  expect tab.texts(css(".accepted")) == ["the", "nothing"]
}

test "a ball is usual in the playground, until the story brings in one or three" {
  (above, accepted) = each(
    ("Olia and Emma are outside in the playground.", "a the"),
    ("Emma throws a ball.", "the"),
    ("Emma throws three balls.", "a"),
  )
  tab = open_at_gap("{above} Olia catches ? ball.")
  tab.click(accepted.cut(' ').0)
  expect tab.texts(css(".accepted")).join(" ") == accepted
}
