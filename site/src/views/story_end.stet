// How the story went, in place of the coach.
import ../rules/marking { Verdict }
import ../state
import ../wording { Wording, both }
import ./coach { Next }
import ./say { Say }

pub view StoryEnd(verdicts: [Verdict]) {
  right = verdicts.count(marked => marked == :right)
  is_day_over = state.drill.reading.place == :bedroom

  <section class="panel story-end" aria-label="The end">
    <p class="stars" aria-hidden="true">
      for i, marked in verdicts key i {
        <span class={marked.name} style.animation-delay="{i * 90}ms">"★"</span>
      }
    </p>
    <h2>
      <Say
        wording={
          if is_day_over {
            both("The end of the day!", "Кінець дня!")
          } else {
            both("The end!", "Кінець!")
          }
        }
      />
    </h2>
    <p class="result">
      <Say
        wording={both(
          "{right} of {verdicts.size} right first time.",
          "З першої спроби: {right} з {verdicts.size}.",
        )}
      />
    </p>
    if state.drill.deck.cards.size > 0 {
      <p class="result"><Say wording={coming_back(state.drill.deck.cards.size)}/></p>
    }
    <Next label="Go on"/>
  </section>
}

fn coming_back(count: Int) -> Wording {
  both(
    "{count.with_noun("sentence", "sentences")} will come back for another try.",
    "Речень, які ще повернуться: {count}.",
  )
}
