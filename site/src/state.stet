// What the page remembers. It's saved after every step, so a reload comes back to the same gap.
import storage
import ./rules/drill { Drill }
import ./rules/story { Article }

live saved = storage.slot("drill", Drill())
pub live drill = @saved.value

live saved_help = storage.slot("shows-ukrainian", true)
pub live shows_ukrainian = @saved_help.value

pub fn set_shows_ukrainian(is_on: Bool) { @saved_help.set(is_on) }

pub fn choose(choice: Article) { @saved.change(it => it.choose(choice)) }

pub fn reply(is_yes: Bool) { @saved.change(it => it.reply(is_yes)) }

pub fn go_on() {
  seed = Random.below(1_000_000_000)
  @saved.change(it => it.go_on(seed))
}

pub fn start_over() { @saved.set(Drill()) }
