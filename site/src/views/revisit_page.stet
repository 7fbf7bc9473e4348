// A contrast that has come back, in place of the story.
import ../rules/phase { Phase }
import ../rules/revisit { Revisit }
import ../wording { both }
import ./anchor { Anchor }
import ./opening { Opening }
import ./say { Say }

pub view RevisitPage(revisit: Revisit, phase: Phase) {
  puzzle = revisit.puzzle()
  (written, struck) = (phase.written(puzzle), phase.struck(puzzle))
  is_second = revisit.is_on_second_side()

  <section class="panel revisit" aria-label="Revisit">
    <h2>
      <Say
        wording={both(
          "Remember this one? One sentence, two openings.",
          "Пам’ятаєш? Одне речення, два початки.",
        )}
      />
    </h2>
    <Opening
      class={if is_second { "done" } else { "current" }}
      title={both("First opening", "Перший початок")}
      gap_id={if is_second { none } else { Anchor.gap.id }}
      puzzle={revisit.side(false)}
      written={revisit.first_written(phase)}
      struck={if is_second { none } else { struck }}
    />
    <Opening
      class={if is_second { "current" } else { "waiting" }}
      title={both("Second opening", "Другий початок")}
      gap_id={if is_second { Anchor.gap.id } else { none }}
      puzzle={revisit.side(true)}
      written={if is_second { written } else { none }}
      struck={if is_second { struck } else { none }}
    />
  </section>
}
