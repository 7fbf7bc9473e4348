// How the story went, in place of the coach.
import ../rules/reading { Reading }
import ../rules/story { Article }
import ../state
import ../wording { Wording, both }
import ./coach { Next }
import ./listen { Listen }
import ./say { Say }

pub view StoryEnd(reading: Reading, last_choice: Article) {
  verdicts = reading.verdicts_with(last_choice)
  right = verdicts.count(marked => marked == :right)
  is_day_over = reading.place == :bedroom

  <section class="panel story-end" aria-label="The end">
    <p class="stars" aria-hidden="true">
      for i, marked in verdicts key i {
        <span class={marked.name} style.animation-delay="{i * 90}ms">"★"</span>
      }
    </p>
    <h2>
      <Say
        wording={
          if is_day_over {
            both("The end of the day!", "Кінець дня!")
          } else {
            both("The end!", "Кінець!")
          }
        }
      />
    </h2>
    <p class="result">
      <Say
        wording={both(
          "{right} of {verdicts.size} right first time.",
          "З першої спроби: {right} з {verdicts.size}.",
        )}
      />
    </p>
    if state.drill.deck.cards.size > 0 {
      <p class="result"><Say wording={coming_back(state.drill.deck.cards.size)}/></p>
    }
    <Listen text={reading.text_with(last_choice)} label="Listen to the story"/>
    <Next label="Go on" autofocus/>
  </section>
}

fn coming_back(count: Int) -> Wording {
  both(
    "{count.with_noun("sentence", "sentences")} will come back for another try.",
    "Речень, які ще повернуться: {count}.",
  )
}
