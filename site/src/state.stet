// What the page remembers. It's saved after every step, so a reload comes back to the same gap.
import storage
import ./rules/drill { Drill }
import ./rules/places { Place }
import ./rules/story { Article }

const save_key = "drill"

live saved = storage.slot(save_key, Drill())
pub live drill = @saved.value
pub live is_unreadable = @saved.is_unreadable

live saved_help = storage.slot("shows-ukrainian", true)
pub live shows_ukrainian = @saved_help.value

pub fn set_shows_ukrainian(is_on: Bool) { @saved_help.set(is_on) }

// A press is meant for what she can see. If another tab has moved on without this one hearing, the
// page just catches up. A save that can't be read is left alone, for a mended page to open.
fn take_step(step: pure fn(edit Drill)) {
  shown = copy @drill
  @saved.read_again()
  if @drill == shown and not @is_unreadable { @saved.change(it => step(edit it)) }
}

pub fn choose(choice: Article) { take_step(it => it.choose(choice)) }

pub fn reply(is_yes: Bool) { take_step(it => it.reply(is_yes)) }

fn new_seed() -> Int { Random.below(1_000_000_000) }

pub fn go_on() {
  seed = new_seed()
  take_step(it => it.go_on(seed))
}

pub fn choose_place(place: Place) {
  seed = new_seed()
  take_step(it => it.choose_place(place, seed))
}

pub fn start_over() {
  // A slot that can't be read already gives a blank drill, so setting one would save nothing.
  if @is_unreadable {
    _ = Storage.set(:local, "{save_key}.unread", Storage.get(:local, save_key))
    _ = Storage.set(:local, save_key, none)
  }

  @saved.set(Drill())
}
