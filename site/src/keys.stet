// The keyboard's shortcuts for the story screen.
import widgets/shortcuts { Command, Listener }
import ./rules/story { Article }
import ./state

type Action = choose(Article) | reply(Bool)

const commands: List<Command<Action>> = [
  Command { id: :choose(:a), label: "a", keys: "1" },
  Command { id: :choose(:an), label: "an", keys: "2" },
  Command { id: :choose(:the), label: "the", keys: "3" },
  Command { id: :choose(:nothing), label: "nothing", keys: "4" },
  Command { id: :reply(true), label: "Yes", keys: "y" },
  Command { id: :reply(false), label: "No", keys: "n" },
]

// A key that's held down mustn't answer the next gap too.
fn action_for(event: KeyEvent) -> Action? {
  if event.repeat { return none }
  var listener = Listener()
  listener.press(event, commands)
}

pub fn press(event: KeyEvent) {
  match action_for(event) {
    some(:choose(article)) => state.choose(article)
    some(:reply(is_yes)) => state.reply(is_yes)
    none => {}
  }
}
