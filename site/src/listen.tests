import test_tabs { css, open_tab }
import ./pupil { answer, miss }
import ./voice { Voice }

pub data FakeVoice { is_there: Bool = true }

pub FakeVoice is Voice {
  fn is_available(self) -> Bool { @is_there }

  fn say(self, _text: Str) {}
}

test "she can hear the word, a sound's two examples and the finished story"
    with test_tabs, Voice = FakeVoice {} {
  tab = open_tab("/")
  tab.click("Listen to apple")
  tab.click("a")
  tab.click("Listen to a nice apple")
  tab.click("Next")
  answer(tab, ["the", "nothing", "the", "a", "a", "a", "the"])
  tab.click("Listen to the story")

  said = Voice.say.calls.map(call => call.args.text)
  expect said[..2] == ["apple", "a nice apple"]
  expect said[2].starts_with("It is morning. Olia is in the kitchen. Olia washes an apple.")
  expect said[2].contains("Olia finds money under a napkin.")
  expect said[2].ends_with("Olia looks at the clock.")
}

test "a miss in the last gap is put right before the story is read aloud"
    with test_tabs, Voice = FakeVoice {} {
  tab = open_tab("/")
  answer(tab, ["an", "the", "nothing", "the", "a", "a", "a"])
  miss(tab, "nothing", "Yes")
  tab.click("Listen to the story")
  expect Voice.say.calls[0].args.text.ends_with("Olia looks at the clock.")
}

test "a browser with no voice gets no buttons for it"
    with test_tabs, Voice = FakeVoice { is_there: false } {
  expect open_tab("/").count(css(".word-card button")) == 0
}
