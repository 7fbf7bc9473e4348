// The panel beside the story, which takes her answer and responds to it.
import icons { Icon }
import ../rules/grammar { Puzzle }
import ../rules/marking { diagnose, question }
import ../rules/story { Article }
import ../state
import ../wording { ask, both, fact, finding, praise, why }
import ./choices { Choices }
import ./say { Say }

pub view Coach() {
  puzzle = state.drill.puzzle()
  phase = state.drill.phase

  <section class="panel coach" aria-label="Coach">
    <Choices puzzle={puzzle} chosen={phase.choice()} shows_answers={phase.shows_answer()}/>
    <div class="response" aria-live="polite">
      match phase {
        :choosing | :story_over(_) => {}
        :marked(choice) => <Praise puzzle={puzzle} choice={choice}/>
        :questioned(choice) => <Question puzzle={puzzle} choice={choice}/>
        :explained(choice, reply) => <Explanation puzzle={puzzle} choice={choice} reply={reply}/>
      }
    </div>
    if phase.shows_answer() { <Next/> }
  </section>
}

view Praise(puzzle: Puzzle, choice: Article) {
  <div class="note good">
    <h3><Say wording={praise(puzzle, choice)}/></h3>
    <p><Say wording={why(puzzle)}/></p>
  </div>
}

view Question(puzzle: Puzzle, choice: Article) {
  <div class="note asking" tabindex="-1" autofocus>
    <p>
      <Say
        wording={both(
          "Not this time. One quick question:",
          "Не цього разу. Одне коротке запитання:",
        )}
      />
    </p>
    <h3><Say wording={ask(question(puzzle, choice), puzzle)}/></h3>
    <div class="replies">
      <button aria-label="Yes" on.click={state.reply(true)}>
        <Say wording={both("Yes", "Так")}/>
      </button>
      <button aria-label="No" on.click={state.reply(false)}>
        <Say wording={both("No", "Ні")}/>
      </button>
    </div>
  </div>
}

view Explanation(puzzle: Puzzle, choice: Article, reply: Bool) {
  <div class="note">
    <h3><Say wording={finding(diagnose(puzzle, choice, reply))}/></h3>
    <p><Say wording={fact(question(puzzle, choice), puzzle)}/></p>
    <p><Say wording={why(puzzle)}/></p>
  </div>
}

pub view Next(label: Str = "Next") {
  <button class="primary next" autofocus on.click={state.go_on()}>
    {label}
    <Icon name={icons.arrow_right}/>
  </button>
}
