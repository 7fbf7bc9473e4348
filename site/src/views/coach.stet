// The panel beside the story, which takes her answer and responds to it.
import icons { Icon }
import ../rules/grammar { Puzzle }
import ../rules/marking { question }
import ../rules/story { Article }
import ../state
import ../wording { ask, both, first_sound, praise, why }
import ./choices { Choices }
import ./rewrite { Rewrite }
import ./say { Say }
import ./sound_tip { SoundTip }

pub view Coach() {
  puzzle = state.drill.puzzle()
  phase = state.drill.phase

  <section class="panel coach" aria-label="Coach">
    if phase is not :explained(_, _) {
      <Choices puzzle={puzzle} chosen={phase.choice()} shows_answers={phase.shows_answer()}/>
    }
    <div class="response" aria-live="polite">
      match phase {
        :choosing | :story_over(_) => {}
        :marked(choice) if puzzle.accepts(choice) => <Praise puzzle={puzzle} choice={choice}/>
        :marked(_) => <SoundTip phrase={puzzle.gap.phrase}/>
        :questioned(choice) => <Question puzzle={puzzle} choice={choice}/>
        :explained(choice, reply) => <Rewrite
          contrast={state.drill.contrast()}
          choice={choice}
          reply={reply}
        />
      }
    </div>
    if phase.shows_answer() { <Next takes_focus={phase is :marked(_)}/> }
  </section>
}

view Praise(puzzle: Puzzle, choice: Article) {
  <div class="note good">
    <h3><Say wording={praise(puzzle, choice)}/></h3>
    <p><Say wording={why(puzzle)}/></p>
    if choice.is_a_or_an() { <p><Say wording={first_sound(puzzle.gap.phrase)}/></p> }
  </div>
}

view Question(puzzle: Puzzle, choice: Article) {
  <div class="note asking" tabindex="-1" autofocus>
    <p>
      <Say
        wording={both(
          "Not this time. One quick question:",
          "Не цього разу. Одне коротке запитання:",
        )}
      />
    </p>
    <h3><Say wording={ask(question(puzzle, choice), puzzle)}/></h3>
    <div class="replies">
      <button class="reply" data-key="Y" aria-label="Yes" on.click={state.reply(true)}>
        <Say wording={both("Yes", "Так")}/>
      </button>
      <button class="reply" data-key="N" aria-label="No" on.click={state.reply(false)}>
        <Say wording={both("No", "Ні")}/>
      </button>
    </div>
  </div>
}

// A rewrite keeps the focus for itself, or a phone would scroll past it to this button.
// One Next can follow another, so an Enter that's being held is ignored.
pub view Next(label: Str = "Next", takes_focus: Bool = true) {
  <button
    class="primary next"
    autofocus={takes_focus}
    on.click={state.go_on()}
    on.keydown.enter={if event.repeat { event.prevent_default() }}
  >
    {label}
    <Icon name={icons.arrow_right}/>
  </button>
}
