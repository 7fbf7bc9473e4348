// Lets her change the opening herself, and watch the article follow.
import ../rules/experiment { Start, experiment, nouns_to_try, starts_for }
import ../rules/words { Noun }
import ../wording { both, why }
import ./opening { Opening }
import ./reminder { Reminder }
import ./say { Say }

pub view TryIt() {
  var noun = Noun.clock
  var start = Start.street
  live puzzle = experiment(@noun, @start)

  fn pick(picked: Noun) {
    @noun = picked
    if not starts_for(picked).has(@start) { @start = :one }
  }

  <div class="two-columns">
    <section class="panel">
      <h2><Say wording={both("Pick a word", "Вибери слово")}/></h2>
      <div class="nouns">
        for choice in nouns_to_try {
          <button
            class="plain option"
            aria-label={choice.word}
            aria-pressed={choice == @noun}
            on.click={pick(choice)}
          >
            <span class="emoji">{choice.picture}</span>
            {choice.word}
          </button>
        }
      </div>
      <h2><Say wording={both("Now change the opening", "Тепер зміни початок")}/></h2>
      <div class="starts">
        for choice in starts_for(@noun) {
          <button class="plain option" aria-pressed={choice == @start} on.click={@start = choice}>
            {choice.line(@noun).text()}
          </button>
        }
      </div>
    </section>
    <div class="column">
      <section class="panel result" aria-live="polite">
        <Opening
          key={(@noun, @start)}
          title={both("Watch the article", "Стеж за артиклем")}
          puzzle={@puzzle}
          written={@puzzle.best_answer()}
        />
        <p class="because"><Say wording={why(@puzzle)}/></p>
      </section>
      <Reminder/>
    </div>
  </div>
}
