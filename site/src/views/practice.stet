// The main screen: a story on one side and the coach on the other.
import ../rules/marking { correction }
import ../state
import ./coach { Coach }
import ./passage { Passage }

pub view Practice() {
  <div class="practice">
    <Notebook/>
    <Coach/>
  </div>
}

view Notebook() {
  drill = state.drill
  puzzle = drill.puzzle()
  choice = drill.phase.choice()
  shows_answer = drill.phase.shows_answer()

  <section class="notebook" aria-label="Story">
    <Passage
      key={drill.reading.place}
      puzzle={puzzle}
      written={if shows_answer { choice.map(chosen => correction(puzzle, chosen)) } else { none }}
      struck={if choice is some(chosen) and not puzzle.accepts(chosen) { chosen } else { none }}
      shows_clues={shows_answer}
    />
  </section>
}
