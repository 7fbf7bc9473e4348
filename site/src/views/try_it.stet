// Lets her change the opening herself, and watch the article follow.
import ../rules/experiment { Start, experiment, nouns_to_try, starts_for }
import ../rules/words { Noun }
import ../wording { both, why }
import ./opening { Opening }
import ./say { Say }

pub view TryIt() {
  var noun = Noun.clock
  var start = Start.street
  live puzzle = experiment(@noun, @start)

  fn pick(picked: Noun) {
    @noun = picked
    if not starts_for(picked).has(@start) { @start = :one }
  }

  <section class="panel try-it">
    <h2>
      <Say wording={both("Pick a word, and change the opening", "Вибери слово і зміни початок")}/>
    </h2>
    <div class="nouns">
      for choice in nouns_to_try {
        <button
          class="plain option"
          aria-label={choice.word}
          aria-pressed={choice == @noun}
          on.click={pick(choice)}
        >
          <span class="emoji">{choice.picture}</span>
          {choice.word}
        </button>
      }
    </div>
    <div class="result" aria-live="polite">
      <Opening
        key={(@noun, @start)}
        title={both("Watch the article", "Стеж за артиклем")}
        puzzle={@puzzle}
        written={@puzzle.best_answer()}
      />
      <p><Say wording={why(@puzzle)}/></p>
    </div>
    <div class="starts">
      for choice in starts_for(@noun) {
        <button class="plain option" aria-pressed={choice == @start} on.click={@start = choice}>
          {choice.line(@noun).text()}
        </button>
      }
    </div>
  </section>
}
