// The four buttons, and the word that they go before.
import ../rules/grammar { Puzzle }
import ../rules/story { Article }
import ../rules/translations { translation }
import ../rules/words { Phrase }
import ../state
import ../wording { both }
import ./anchor { Anchor }
import ./emoji { Emoji }
import ./listen { Listen }
import ./say { Say, Ukrainian }

// Once she has chosen, the buttons stay where they are, so a second click lands on nothing new.
// They only show what's accepted when `shows_answers` says so.
pub view Choices(puzzle: Puzzle, chosen: Article?, shows_answers: Bool) {
  <div
    class="choices"
    id={Anchor.choices.id}
    role="group"
    aria-labelledby="prompt"
    tabindex="-1"
    autofocus={chosen is none}
  >
    <div class="heading">
      <h2 id="prompt"><Say wording={both("What goes in the gap?", "Що поставити у пропуск?")}/></h2>
      <WordCard phrase={puzzle.gap.phrase}/>
    </div>
    <div class="tiles" id={Anchor.tiles.id}>
      for article in Article.all {
        <button
          class="plain tile article-{article.name}"
          class.accepted={shows_answers and puzzle.accepts(article)}
          class.refused={chosen == some(article) and not puzzle.accepts(article)}
          data-key="{Int(article) + 1}"
          disabled={chosen is not none}
          on.click={state.choose(article)}
        >
          {article.name}
        </button>
      }
    </div>
  </div>
}

view WordCard(phrase: Phrase) {
  <p class="word-card">
    <span class="picture" aria-hidden="true"><Emoji phrase={phrase}/></span>
    <span>
      <b>{phrase.word()}</b>
      <Ukrainian text={translation(phrase)}/>
      if phrase.adjective is some(adjective) {
        <Ukrainian text="{adjective.word} — {adjective.translation}"/>
      }
    </span>
    <Listen text={phrase.text()}/>
  </p>
}
