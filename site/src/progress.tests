// The scores, the Progress screen, and starting over.
import test_tabs { BrowserTab, css, open_tab }
import ./pupil { answer, last_lines, miss, open_at, saved_text, scores, story }
import ./rules/drill { Drill }

with test_tabs

fn bars(tab: BrowserTab) -> List<Text> { tab.texts(css(".cause b")) }

test "meaning and sound are scored apart" {
  tab = open_tab("/")
  expect scores(tab) == ["No answers yet", "No answers yet"]
  answer(tab, ["a"])
  expect scores(tab) == ["1 of 1 right", "0 of 1 right"]
  miss(tab, "an", "No")
  expect scores(tab) == ["1 of 2 right", "0 of 1 right"]
  answer(tab, ["nothing", "the", "a"])
  expect scores(tab) == ["4 of 5 right", "1 of 2 right"]
  expect tab.attribute(css(".skill.article-the .bar div"), "style")?.contains("80%") == true
}

test "the progress screen counts each cause, and lists what will come back" {
  tab = open_tab("/")
  miss(tab, "the", "Yes")
  miss(tab, "a", "No")
  miss(tab, "a", "Yes")
  answer(tab, ["the"])
  tab.click("Progress")
  expect bars(tab) == ["1", "2", "0"]
  expect tab.count(css(`.cause .bar div[style*="66%"]`)) == 1
  expect tab.texts(css(".totals")) == ["3 waiting, 0 learned"]
  expect tab.texts(css(".cards .sentence")) == [
    "Olia washes ___ apple.",
    "Olia puts ___ apple in her lunch box.",
    "Olia finds ___ money under a napkin.",
  ]
}

// Misses the story's gap that comes after these lines, and any email that comes back before then.
fn miss_email_after(edit drill: Drill, above: Str) {
  for seed in 0..100_000 {
    is_wanted = drill.phase == :choosing
      and drill.revisit is none
      and last_lines(drill).ends_with("{above} Taras sends ? email to Grandpa.")
    drill.choose(
      if is_wanted or drill.revisit is not none { :nothing } else { drill.puzzle().best_answer() }
    )
    drill.reply(true)
    drill.go_on(seed)
    if is_wanted { return }
  }

  panic("that gap never came")
}

fn missed_from_both_sides() -> Drill {
  var drill = Drill()
  miss_email_after(edit drill, "Taras is upstairs in the bedroom.")
  miss_email_after(edit drill, "Taras writes an email.")
  drill
}

test "a pair that she has missed from each side is listed once" {
  tab = open_at(missed_from_both_sides())
  tab.click("Progress")
  expect tab.texts(css(".cards .sentence")) == ["Taras sends ___ email to Grandpa."]
  expect tab.texts(css(".cards .badge")) == ["0 of 2"]
}

test "starting over asks first" {
  tab = open_tab("/")
  miss(tab, "the", "No")
  tab.click("Progress")
  tab.click("Start over")
  tab.click("Cancel")
  expect bars(tab) == ["0", "0", "1"]

  tab.click("Start over")
  tab.click("Erase")
  expect bars(tab) == ["0", "0", "0"] and tab.is_visible("0 waiting, 0 learned")
  tab.click("Story")
  expect story(tab).size == 2
}

type WayOut = escape | enter | reload | close

test "leaving the question any other way erases nothing" {
  tab = open_tab("/")
  miss(tab, "the", "No")
  before = saved_text(tab)
  tab.click("Progress")
  tab.click("Start over")
  expect tab.is_visible("Start over from day 1?") and saved_text(tab) == before

  match each(WayOut.all) {
    :escape => tab.press("escape")
    :enter => tab.press("enter")
    :reload => tab.reload()
    :close => tab.close()
  }

  expect saved_text(open_tab("/")) == before
}

test "two tabs share one pupil's progress, and the one that's asking loses none of the other's" {
  (first, second) = (open_tab("/"), open_tab("/"))
  answer(first, ["an"])
  first.click("Progress")
  first.click("Start over")
  answer(second, ["the"])
  first.click("Cancel")
  first.click("Українська")
  first.click("Story")
  answer(first, ["nothing"])
  expect scores(first)[0] == "3 of 3 right" and scores(second)[0] == "3 of 3 right"
}

test "a first story with five misses, each replied to with No, is summed up and counted" {
  tab = open_tab("/")
  for choice in ["the", "a", "the", "a"] { miss(tab, choice, "No") }
  answer(tab, ["a", "the", "a"])
  miss(tab, "a", "No")
  expect tab.texts(css(".result .english"))
    == ["3 of 8 right first time.", "5 sentences will come back for another try."]
  expect scores(tab) == ["3 of 8 right", "2 of 2 right"]
  tab.click("Progress")
  expect bars(tab) == ["0", "3", "2"]
}

test "starting over forgets the place that she chose, and leaves Ukrainian off" {
  tab = open_tab("/")
  for label in ["Українська", "the", "Lunch"] { tab.click(label) }
  expect tab.count(css(".chosen")) == 1 and tab.count(css(".up-next")) == 1
  for label in ["Progress", "Start over", "Erase", "Story"] { tab.click(label) }
  expect story(tab).last() == "Olia washes ? apple."
  expect tab.count(css(".chosen, .up-next")) == 0
  expect scores(tab) == ["No answers yet", "No answers yet"]
  expect not tab.is_checked("Українська") and not tab.is_visible("яблуко")
}
