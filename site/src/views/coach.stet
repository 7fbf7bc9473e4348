// The panel beside the story, which takes her answer and responds to it.
import icons { Icon }
import ../rules/grammar { Puzzle }
import ../rules/marking { question }
import ../rules/phase { Phase }
import ../rules/story { Article }
import ../state
import ../wording { ask, both, first_sound, praise, why }
import ./anchor { Anchor }
import ./choices { Choices }
import ./rewrite { Rewrite }
import ./say { Say }
import ./sound_tip { SoundTip }

pub view Coach() {
  // The phase that the coach appeared in, until she moves on. Only that is left to `autofocus`,
  // which scrolls too far, but knows to leave the focus with the tabs while she arrows through
  // them.
  var first_phase: Phase? = state.drill.phase

  // This goes down only as far as it takes to show the buttons, and back up if that has hidden the
  // start of what's said. A browser scrolls to what it focuses, so that has to be in sight first.
  task show_response {
    restart on state.drill.phase

    if @first_phase == state.drill.phase { return }
    @first_phase = none
    if state.drill.phase == :choosing { return }

    await next_draw()
    is_marked = state.drill.phase is :marked(_)
    show_buttons(if state.drill.phase.shows_answer() { :next } else { :replies })
    if is_marked { Anchor.next.focus() }
    Anchor.response_start.show()
    if not is_marked { Anchor.note.focus() }
  }

  puzzle = state.drill.puzzle()
  phase = state.drill.phase
  is_first = @first_phase == phase

  <section class="panel coach" aria-label="Coach">
    if phase is not :explained(_, _) {
      <Choices puzzle={puzzle} chosen={phase.choice()} shows_answers={phase.shows_answer()}/>
    }
    <div class="response" aria-live="polite">
      if phase != :choosing { <span class="start" id={Anchor.response_start.id}></span> }
      match phase {
        :choosing | :story_over(_) => {}
        :marked(choice) if puzzle.accepts(choice) => <Praise puzzle={puzzle} choice={choice}/>
        :marked(_) => <SoundTip phrase={puzzle.gap.phrase}/>
        :questioned(choice) => <Question puzzle={puzzle} choice={choice} takes_focus={is_first}/>
        :explained(choice, reply) => <Rewrite
          contrast={state.drill.contrast()}
          choice={choice}
          reply={reply}
          takes_focus={is_first}
        />
      }
    </div>
    if phase.shows_answer() { <Next takes_focus={is_first and phase is :marked(_)}/> }
  </section>
}

// Beside a long story the coach is sticky, so a scroll may leave it where it was. Each try moves
// the page by at least the buttons' margin, and does nothing once they're in sight.
fn show_buttons(buttons: Anchor) {
  for _ in 0..40 { buttons.show() }
}

view Praise(puzzle: Puzzle, choice: Article) {
  <div class="note good">
    <h3><Say wording={praise(puzzle, choice)}/></h3>
    <p><Say wording={why(puzzle)}/></p>
    if choice.is_a_or_an() { <p><Say wording={first_sound(puzzle.gap.phrase)}/></p> }
  </div>
}

view Question(puzzle: Puzzle, choice: Article, takes_focus: Bool) {
  <div class="note asking" id={Anchor.note.id} tabindex="-1" autofocus={takes_focus}>
    <p>
      <Say
        wording={both(
          "Not this time. One quick question:",
          "Не цього разу. Одне коротке запитання:",
        )}
      />
    </p>
    <h3><Say wording={ask(question(puzzle, choice), puzzle)}/></h3>
    <div class="replies" id={Anchor.replies.id}>
      <button class="reply" data-key="Y" aria-label="Yes" on.click={state.reply(true)}>
        <Say wording={both("Yes", "Так")}/>
      </button>
      <button class="reply" data-key="N" aria-label="No" on.click={state.reply(false)}>
        <Say wording={both("No", "Ні")}/>
      </button>
    </div>
  </div>
}

// A rewrite keeps the focus for itself, or a phone would scroll past it to this button.
// One Next can follow another, so an Enter that's being held is ignored.
pub view Next(label: Str = "Next", takes_focus: Bool = true) {
  <button
    class="primary next"
    id={Anchor.next.id}
    autofocus={takes_focus}
    on.click={state.go_on()}
    on.keydown.enter={if event.repeat { event.prevent_default() }}
  >
    {label}
    <Icon name={icons.arrow_right}/>
  </button>
}
