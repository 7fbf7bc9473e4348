// Lets her change the opening herself, and watch the article follow.
import ../rules/experiment { Start, experiment, starts_for, words_to_try }
import ../rules/words { Phrase }
import ../wording { both, why }
import ./emoji { Emoji }
import ./opening { Opening }
import ./say { Say }

pub view TryIt() {
  var word = Phrase { noun: :clock }
  var start = Start.street
  live puzzle = experiment(@word, @start)

  fn pick(picked: Phrase) {
    @word = picked
    starts = starts_for(picked)
    if not starts.has(@start) {
      @start = if starts.has(:one) { :one } else { :several }
    }
  }

  <section class="panel try-it">
    <h2>
      <Say wording={both("Pick a word, and change the opening", "Вибери слово і зміни початок")}/>
    </h2>
    <div class="nouns">
      for choice in words_to_try key choice.word() {
        <button
          class="plain option"
          aria-label={choice.word()}
          aria-pressed={choice == @word}
          on.click={pick(choice)}
        >
          <span class="emoji"><Emoji phrase={choice}/></span>
          {choice.word()}
        </button>
      }
    </div>
    <div class="result" aria-live="polite">
      <Opening
        key={(@word, @start)}
        title={both("Watch the article", "Стеж за артиклем")}
        puzzle={@puzzle}
        written={@puzzle.best_answer()}
      />
      <p><Say wording={why(@puzzle)}/></p>
    </div>
    <div class="starts">
      for choice in starts_for(@word) {
        <button class="plain option" aria-pressed={choice == @start} on.click={@start = choice}>
          {choice.line(@word.noun).text()}
        </button>
      }
    </div>
  </section>
}
