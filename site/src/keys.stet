// The keyboard's shortcuts for the story screen.
import widgets/shortcuts { Command, Listener }
import ./rules/story { Article }
import ./state

type Action = choose(Article) | reply(Bool)

const commands: List<Command<Action>> = [
  Command { id: :choose(:a), label: "a", keys: "1" },
  Command { id: :choose(:an), label: "an", keys: "2" },
  Command { id: :choose(:the), label: "the", keys: "3" },
  Command { id: :choose(:nothing), label: "nothing", keys: "4" },
  Command { id: :reply(true), label: "Yes", keys: "y" },
  Command { id: :reply(false), label: "No", keys: "n" },
]

// A Ukrainian layout types "н" with the Y key, so such a key stands for its English letter.
fn in_english(event: KeyEvent) -> KeyEvent {
  if event.key.char_count() < event.key.size and event.code.strip_prefix("Key") is some(letter) {
    return KeyEvent { ..event, key: letter.lower_ascii() }
  }

  event
}

// A key that's held down mustn't answer the next gap too.
fn action_for(event: KeyEvent) -> Action? {
  if event.repeat { return none }
  var listener = Listener()
  listener.press(in_english(event), commands)
}

pub fn press(event: KeyEvent) {
  match action_for(event) {
    some(:choose(article)) => state.choose(article)
    some(:reply(is_yes)) => state.reply(is_yes)
    none => {}
  }
}
