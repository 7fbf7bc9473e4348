// What the page remembers. It's saved after every step, so a reload comes back to the same gap.
import storage
import ./rules/drill { Drill }
import ./rules/story { Article }

live saved = storage.slot("drill", Drill())
pub live drill = @saved.value

live saved_help = storage.slot("shows-ukrainian", true)
pub live shows_ukrainian = @saved_help.value

pub fn set_shows_ukrainian(is_on: Bool) { @saved_help.set(is_on) }

// A press is meant for what she can see. If another tab has moved on without this one hearing, the
// page just catches up.
fn take_step(step: pure fn(edit Drill)) {
  shown = copy @drill
  @saved.read_again()
  if @drill == shown { @saved.change(it => step(edit it)) }
}

pub fn choose(choice: Article) { take_step(it => it.choose(choice)) }

pub fn reply(is_yes: Bool) { take_step(it => it.reply(is_yes)) }

pub fn go_on() {
  seed = Random.below(1_000_000_000)
  take_step(it => it.go_on(seed))
}

pub fn start_over() { @saved.set(Drill()) }
