// The main screen: something to read on one side, and the coach on the other.
import ../picture/picture { Picture }
import ../rules/phase { Phase }
import ../rules/places { Place }
import ../rules/reading { Reading }
import ../state
import ./anchor { Anchor }
import ./coach { Coach }
import ./day_trail { DayTrail }
import ./passage { Passage }
import ./reminder { Reminder }
import ./revisit_page { RevisitPage }
import ./skills { Skills }
import ./story_end { StoryEnd }

pub view Practice() {
  // The clue is above the gap, so this starts from the top, and goes down only as far as it takes
  // to show the buttons. The gap comes last, since it matters most.
  fn show_gap() {
    Anchor.top.show()
    Anchor.tiles.show()
    Anchor.gap.show()
  }

  // A story that begins at once takes the focus, as it does after Go on.
  fn choose_place(place: Place) {
    state.choose_place(place)
    if state.drill.chosen_place is none and state.drill.phase == :choosing {
      Anchor.choices.focus()
    }
  }

  // Two contrasts can share a side, and two stories a first gap, so a new one may begin with the
  // same puzzle.
  task keep_gap_in_sight {
    restart on state.drill.puzzle(), state.drill.revisit?.contrast, state.drill.reading.to_come

    await next_draw()
    show_gap()
  }

  // After a reload, the browser scrolls back to where she was, once the page has been drawn.
  task show_gap_after_reload {
    _ = await Window.next_frame()
    if state.drill.phase == :choosing { show_gap() }
  }

  (reading, phase) = (state.drill.reading, state.drill.phase)

  <div class="two-columns">
    <div class="across"><DayTrail drill={state.drill} on.choose={choose_place(value)}/></div>
    if state.drill.revisit is some(revisit) {
      <RevisitPage revisit={revisit} phase={phase}/>
    } else {
      <Notebook key={reading.place} reading={reading} phase={phase}/>
    }
    <div class="column beside">
      if phase is :story_over(choice) {
        <StoryEnd reading={reading} last_choice={choice}/>
      } else {
        <Coach/>
      }
      <Skills/>
      if phase == :choosing { <Reminder/> }
    </div>
  </div>
}

view Notebook(reading: Reading, phase: Phase) {
  puzzle = reading.puzzle

  <section class="book" aria-label="Story">
    <Picture reading={reading} phase={phase}/>
    <div class="notebook">
      <Passage
        gap_id={Anchor.gap.id}
        puzzle={puzzle}
        written={phase.written(puzzle)}
        struck={phase.struck(puzzle)}
        shows_clues={phase is :marked(_) | :explained(_, _)}
      />
    </div>
  </section>
}
