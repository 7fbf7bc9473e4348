// Gaps where two articles are natural, in new stories and in old saves.
import json
import test_tabs { BrowserTab, css }
import ./pupil { coach_says, last_lines, open_at, open_saved, play_until, story }
import ./rules/drill { Drill }

with test_tabs

const popcorn_save: [u8] = embed "old_saves/shares_popcorn.json"
const paint_save: [u8] = embed "old_saves/refused_paint.json"
const ball_save: [u8] = embed "old_saves/refused_ball.json"
const revisit_save: [u8] = embed "old_saves/refused_in_third_revisit.json"

const wipes_paint = "Oh no! Olia steps in paint. Olia wipes ? paint off her shoe."

fn open_at_gap(lines: Str) -> BrowserTab {
  open_at(play_until(Drill(), drill => last_lines(drill) == lines))
}

test "after wipes, the and nothing each count, and her own stays in the story" {
  (choice, written) = each(("the", "the"), ("nothing", "–"))
  tab = open_at_gap(wipes_paint)
  tab.click(choice)
  expect tab.texts(css(".accepted")) == ["the", "nothing"]
  tab.click("Next")
  expect story(tab).has("Olia wipes {written} paint off her shoe.")
}

test "wipes a paint is a slip, and is the paint here and no article after a different opening" {
  tab = open_at_gap(wipes_paint)
  tab.click("a")
  tab.click("No")
  expect coach_says(tab)[0] == "You knew that! Only the little word slipped."
  expect tab.texts(css(".retold .gapped")) == ["Olia wipes – paint off her shoe."]
  tab.click("Next")
  expect story(tab).has("Olia wipes the paint off her shoe.")
}

test "after shares, nothing counts as well as the" {
  tab = open_at_gap("Olia puts pizza on her plate. Olia shares ? pizza with Grace.")
  tab.click("nothing")
  expect tab.texts(css(".accepted")) == ["the", "nothing"]
}

test "in a pair that's already saved, both count after shares, where the popcorn was mentioned" {
  var drill = json.decode<Drill>(popcorn_save)
  drill.go_on(1)
  tab = open_at(drill)
  expect tab.texts(css(".revisit .current li"))[1..]
    == ["Danylo puts – popcorn in his pocket.", "Later, Danylo shares ? popcorn with Sam."]
  tab.click(each("the", "nothing"))
  expect tab.texts(css(".accepted")) == ["the", "nothing"]

  tab.click("Next")
  expect tab.texts(css(".revisit .current li"))[1] == "Danylo puts some chocolate in his pocket."
  tab.click("nothing")
  expect tab.texts(css(".accepted")) == ["nothing"]
}

test "a save that's in the middle of a miss that now counts opens with her answer praised" {
  (saved, other) = each((paint_save, "“the”"), (ball_save, "“a”"), (revisit_save, "“the”"))
  tab = open_saved(saved.utf8_lossy())
  expect coach_says(tab)[0] == "Yes! And {other} is right here too."
  tab.click("Next")
  expect tab.is_enabled("the")
}

test "a ball is usual in the playground, until the story brings in one or three" {
  (above, accepted) = each(
    ("Olia and Emma are outside in the playground.", "a the"),
    ("Emma throws a ball.", "the"),
    ("Emma throws three balls.", "a"),
  )
  tab = open_at_gap("{above} Olia catches ? ball.")
  tab.click(accepted.cut(' ').0)
  expect tab.texts(css(".accepted")).join(" ") == accepted
}
