// The panel beside the story, which takes her answer and responds to it.
import icons { Icon }
import ../rules/grammar { Puzzle }
import ../rules/marking { question }
import ../rules/phase { Phase }
import ../rules/story { Article }
import ../state
import ../wording { ask, both, first_sound, praise, why }
import ./anchor { Anchor }
import ./choices { Choices }
import ./rewrite { Rewrite }
import ./say { Say }
import ./sound_tip { SoundTip }

pub view Coach() {
  // The focus moves by `autofocus`, which leaves it with the tabs while she arrows through them. A
  // browser scrolls too far to what it focuses, so a new response gets the focus only once the page
  // has been scrolled for it. One that the coach appears with, as on a reload, gets it at once.
  var scrolled_for = state.drill.phase

  // This goes down only as far as it takes to show the buttons, and back up if that has hidden the
  // start of what's said.
  task scroll_to_response {
    restart on state.drill.phase

    if state.drill.phase == :choosing { @scrolled_for = :choosing }
    if state.drill.phase == @scrolled_for { return }

    await next_draw()
    show_buttons(if state.drill.phase.shows_answer() { :next } else { :replies })

    // What takes the focus has to be in sight first. After a miss that's the note, and not Next.
    if state.drill.phase is not :marked(_) { Anchor.response_start.show() }
    await next_draw()

    @scrolled_for = state.drill.phase
    await next_draw()
    Anchor.response_start.show()
  }

  puzzle = state.drill.puzzle()
  phase = state.drill.phase
  is_scrolled = @scrolled_for == phase

  <section class="panel coach" aria-label="Coach">
    if phase is not :explained(_, _) {
      <Choices puzzle={puzzle} chosen={phase.choice()} shows_answers={phase.shows_answer()}/>
    }
    <div class="response" aria-live="polite">
      if phase != :choosing { <span class="start" id={Anchor.response_start.id}></span> }
      match phase {
        :choosing | :story_over(_) => {}
        :marked(choice) if puzzle.accepts(choice) => <Praise puzzle={puzzle} choice={choice}/>
        :marked(_) => <SoundTip phrase={puzzle.gap.phrase}/>
        :questioned(choice) => <Question puzzle={puzzle} choice={choice} autofocus={is_scrolled}/>
        :explained(choice, reply) => <Rewrite
          contrast={state.drill.contrast()}
          choice={choice}
          reply={reply}
          autofocus={is_scrolled}
        />
      }
    </div>
    // A rewrite keeps the focus for itself, or a phone would scroll past it to this button.
    if phase.shows_answer() { <Next autofocus={is_scrolled and phase is :marked(_)}/> }
  </section>
}

// Beside a long story the coach is sticky, and stays put until the page has scrolled past the rest
// of the story, which is some 360 pixels at most. While the buttons are hidden, each try moves the
// page by at least their margin of 13 pixels, so 28 are needed. Any spare ones do nothing.
const tries_to_show_buttons = 40

fn show_buttons(buttons: Anchor) {
  for _ in 0..tries_to_show_buttons { buttons.show() }
}

view Praise(puzzle: Puzzle, choice: Article) {
  <div class="note good">
    <h3><Say wording={praise(puzzle, choice)}/></h3>
    <p><Say wording={why(puzzle)}/></p>
    if choice.is_a_or_an() { <p><Say wording={first_sound(puzzle.gap.phrase)}/></p> }
  </div>
}

view Question(puzzle: Puzzle, choice: Article, ...div) {
  <div class="note asking" tabindex="-1" ...>
    <p>
      <Say
        wording={both(
          "Not this time. One quick question:",
          "Не цього разу. Одне коротке запитання:",
        )}
      />
    </p>
    <h3><Say wording={ask(question(puzzle, choice), puzzle)}/></h3>
    <div class="replies" id={Anchor.replies.id}>
      <button class="reply" data-key="Y" aria-label="Yes" on.click={state.reply(true)}>
        <Say wording={both("Yes", "Так")}/>
      </button>
      <button class="reply" data-key="N" aria-label="No" on.click={state.reply(false)}>
        <Say wording={both("No", "Ні")}/>
      </button>
    </div>
  </div>
}

// One Next can follow another, so an Enter that's being held is ignored.
pub view Next(label: Str = "Next", ...button) {
  <button
    class="primary next"
    id={Anchor.next.id}
    on.click={state.go_on()}
    on.keydown.enter={if event.repeat { event.prevent_default() }}
    ...
  >
    {label}
    <Icon name={icons.arrow_right}/>
  </button>
}
