// Saves that have moved on from what the page is showing, can't be read, or can't be written.
import json
import test_tabs { BrowserTab, css, open_tab, wait }
import ./listen { FakeVoice }
import ./pupil { answer, open_at, open_saved, play_until, saved_text, scores, story }
import ./rules/drill { Drill }
import ./voice { Voice }

with test_tabs, Voice = FakeVoice {}

type Press = key(Text) | button(Text)

// Every shortcut, and every button with words that's on the screen.
fn presses(tab: BrowserTab) -> List<Press> {
  labels = tab.texts(css("main button:enabled")).filter(label => not label.is_empty())
  ["1", "2", "3", "4", "y", "n", "enter"].map(name => Press.key(name))
    + labels.map(label => Press.button(label))
}

fn Press.make(self, tab: BrowserTab) {
  wait(1s)
  match self {
    :key(name) => tab.press(name)
    :button(label) => tab.click(css("main button", text: label))
  }
}

fn replace_save(tab: BrowserTab, shown: Str, saved: Str, is_heard: Bool) {
  tab.store(:local, "drill", shown)
  tab.store(:local, "drill", saved, is_heard: is_heard)
}

// The first time that a pupil who always says "the" reaches each phase, in a story and in a
// revisit.
fn moments() -> List<Drill> {
  var found = Map<(Text, Bool), Drill>(), drill = Drill()
  while drill.day == 1 {
    _ = found.get_or_insert((json.encode(drill.phase), drill.revisit is none), drill)
    match drill.phase {
      :choosing => drill.choose(:the)
      :questioned(_) => drill.reply(true)
      else => drill.go_on(drill.gaps_answered())
    }
  }

  found.values()
}

test "a tab that has fallen behind doesn't mark her answer against a gap that she hasn't seen" {
  tab = open_tab("/")
  answer(tab, ["an"])
  further_on = play_until(Drill(), drill => drill.puzzle().noun() == :uniform)
  tab.store(:local, "drill", json.encode(further_on), is_heard: false)
  expect story(tab).last() == "Olia puts ? apple in her lunch box."

  tab.click("the")
  expect story(tab).last() == "Olia finds ? uniform on her chair."
  expect scores(tab)[0] == "4 of 4 right"
}

test "no press changes a save that has moved on from what the page is showing" {
  set_time_limit(120s)
  shown = each(moments())
  tab = open_at(shown)
  others = moments().filter(drill => drill != shown).map(drill => json.encode(drill))
  for press in presses(tab) {
    for saved in others {
      replace_save(tab, json.encode(shown), saved, false)
      press.make(tab)
      expect tab.stored(:local, "drill") == saved
    }
  }
}

// As a later version of the page might have saved it, with a word that this one lacks.
fn unreadable_save() -> Text {
  json.encode(play_until(Drill(), drill => drill.day == 3)).replace(`"noun":"`, `"noun":"new_`)
}

test "a save that can't be read isn't replaced by day 1 without a word" {
  tab = open_saved(unreadable_save())
  tab.press("2")
  expect tab.stored(:local, "drill") == unreadable_save()
  expect tab.is_visible("We can’t open your saved progress.") and story(tab).is_empty()
}

test "no press on any screen replaces a save that can't be read, whenever it turns up" {
  set_time_limit(120s)
  good = json.encode(Drill())
  saved =
    each(unreadable_save(), good.first_bytes(200), good.replace(`"right":0`, `"right":7`), "\{\}")
  is_heard = each(true, false)
  tab = open_tab("/")
  tab.click(each("Story", "Progress"))
  replace_save(tab, good, saved, is_heard)
  for press in presses(tab) {
    replace_save(tab, good, saved, is_heard)
    press.make(tab)
    expect tab.stored(:local, "drill") == saved
    tab.press("escape")
  }
}

test "she can start over from a save that can't be read, even when nothing can be saved" {
  tab = open_saved(unreadable_save())
  tab.set_storage_full(true)
  tab.click("Start over")
  tab.click("Erase")
  answer(tab, ["an", "the"])
  expect scores(tab)[0] == "2 of 2 right"
}

test "a damaged save gives way to the first story once she agrees, and is kept aside" {
  tab = open_tab("/")
  answer(tab, ["an"])
  damaged = saved_text(tab).replace(`"right":1`, `"right":7`)
  tab.store(:local, "drill", damaged)
  tab.reload()
  tab.click("Start over")
  tab.click("Erase")
  expect story(tab).size == 2
  tab.click("an")
  expect tab.stored(:local, "drill.unread") == damaged
}

test "the drill goes on when nothing can be saved" {
  tab = open_tab("/")
  tab.set_storage_full(true)
  answer(tab, ["an", "the"])
  expect scores(tab)[0] == "2 of 2 right"
}

test "steps that couldn't be saved aren't undone by an older save, and are saved once there's room" {
  tab = open_tab("/")
  answer(tab, ["an"])
  tab.set_storage_full(true)
  answer(tab, ["the", "nothing"])
  expect scores(tab)[0] == "3 of 3 right"
  tab.set_storage_full(false)
  answer(tab, ["the"])
  tab.reload()
  expect scores(tab)[0] == "4 of 4 right"
}
