import test_tabs { css, open_tab }
import ./pupil { answer, coach_says, muddle_until, story }

with test_tabs

test "the example in README.md runs as shown" {
  tab = open_tab("/")
  setting = "It is morning. Olia is in the kitchen."
  expect story(tab) == [setting, "Olia washes ? apple."]
  tab.click("the")
  expect coach_says(tab)[1] == "Has the story told us about this apple before?"
  tab.click("Yes")
  expect coach_says(tab) == ["It was the situation.", "It wasn’t in the story before."]
  expect tab.texts(css("figcaption .english")) == ["This story", "A different opening"]
  expect tab.texts(css(".told li")) == [setting, "Olia washes the an apple."]
  expect tab.texts(css(".retold li"))
    == [setting, "Dad gives Olia an apple.", "Olia washes the apple."]

  tab.click("Next")
  answer(tab, ["the", "nothing", "the", "a", "a", "a", "the"])
  tab.click("Go on")
  expect tab.texts(css(".revisit .gapped")) == ["Olia washes ? apple.", "Olia washes ? apple."]
}

test "the story grows as its gaps are filled" {
  tab = open_tab("/")
  expect story(tab) == ["It is morning. Olia is in the kitchen.", "Olia washes ? apple."]
  answer(tab, ["an", "the", "nothing"])
  expect story(tab)[1..] == [
    "Olia washes an apple.",
    "Olia puts the apple in her lunch box.",
    "Olia finds – money under a napkin.",
    "Olia puts ? money in her pocket.",
  ]
}

test "a right answer is explained, with the earlier mention highlighted" {
  tab = open_tab("/")
  answer(tab, ["an"])
  expect tab.count(css(".clue")) == 0
  tab.click("the")
  expect coach_says(tab) == ["Yes!", "We already know this apple: “the”."]
  expect tab.texts(css(".clue")) == ["an apple"]
}

test "where two articles are natural, either is praised and stays in the story" {
  (choice, other) = each(("a", "the"), ("the", "a"))
  tab = open_tab("/")
  answer(tab, ["an", "the", "nothing", "the", "a"])
  tab.click(choice)
  expect coach_says(tab)[0] == "Yes! And “{other}” is right here too."
  expect tab.texts(css(".accepted")) == ["a", "the"]
  tab.click("Next")
  expect story(tab)[6] == "Olia opens {choice} window."
}

test "a miss brings one question, and the answer is kept back until she replies" {
  tab = open_tab("/")
  tab.click("nothing")
  expect coach_says(tab)[1] == "Can you count “apple” in English: one, two, three?"
  expect story(tab)[1] == "Olia washes nothing ? apple."
  expect tab.count(css(".accepted")) == 0 and not tab.is_visible("Next") and tab.is_disabled("an")

  tab.click("No")
  expect coach_says(tab)[..2] == ["It was the noun.", "We can count it: one apple, two apples."]
  tab.click("Next")
  expect story(tab)[1] == "Olia washes an apple."
}

test "the same miss can come from the noun or from the situation" {
  (reply, finding) = each(("No", "It was the noun."), ("Yes", "It was the situation."))
  tab = open_tab("/")
  answer(tab, ["an"])
  tab.click("nothing")
  tab.click(reply)
  expect coach_says(tab)[0] == finding
}

test "if a right reply about the noun leaves the situation, she's told what that was" {
  tab = open_tab("/")
  answer(tab, ["an", "the", "nothing"])
  tab.click("a")
  tab.click("No")
  expect coach_says(tab) == [
    "It was the situation.",
    "We can’t count it: some money, more money.",
    "It was in the story before.",
  ]
}

test "a reload comes back to the question, and a second tab follows along" {
  tab = open_tab("/")
  tab.click("the")
  tab.reload()
  expect coach_says(tab)[1] == "Has the story told us about this apple before?"

  other = open_tab("/")
  other.click("Yes")
  expect coach_says(tab)[0] == "It was the situation."
}

test "the Ukrainian help can be turned off, and stays off" {
  tab = open_tab("/")
  expect tab.is_visible("яблуко")
  tab.click("Українська")
  tab.reload()
  expect not tab.is_visible("яблуко") and tab.is_visible("apple")
}

test "an for a brings a tip about the sound, and no question" {
  tab = open_tab("/")
  answer(tab, ["an", "the", "nothing", "the"])
  tab.click("an")
  expect coach_says(tab)[1]
    == "“uniform” starts with the consonant sound /j/, so we say “a”. Trust your ears, not the letter!"
  expect tab.texts(css(".twins .words")) == ["a uniform", "an amazing uniform"]
  expect tab.texts(css(".twins .sound")) == ["/j/ is a consonant", "/ə/ is a vowel"]
  tab.click("Next")
  expect story(tab)[5] == "Olia finds a uniform on her chair."
}

test "a whole day leads to the next, with a new hero" {
  tab = open_tab("/")
  for _ in 0..6 { muddle_until(tab, css(".story-end")) }
  expect tab.is_visible("The end of the day!") and tab.is_visible("Day 1")
  muddle_until(tab, css(".notebook"))
  expect story(tab)[0] == "It is morning. Taras is in the kitchen." and tab.is_visible("Day 2")
}

test "the reminder keeps a and an from plurals, in both languages" {
  tab = open_tab("/")
  expect tab.texts(css(".reminder .english")) == [
    "We know which: it or they came before, or there’s only one.",
    "It’s new, we can count it, and it isn’t plural.",
    "It’s new, and it’s plural or we can’t count it.",
  ]
  ukrainian = tab.texts(css(".reminder .ukrainian"))
  expect ukrainian[1].contains("в однині") and ukrainian[2].contains("у множині")
}
