// The two scores, side by side.
import ../rules/scores { Tally }
import ../state
import ../wording { Wording, both }
import ./say { Say }

pub view Skills() {
  <section class="panel skills" aria-label="Scores">
    <Skill
      class="article-the"
      name={both("A, the or nothing", "Вибір за змістом")}
      tally={state.drill.scores.meaning}
    />
    <Skill
      class="article-a"
      name={both("A or an", "Вибір за звуком")}
      tally={state.drill.scores.sound}
    />
  </section>
}

view Skill(name: Wording, tally: Tally, ...div) {
  <div class="skill" ...>
    <h3><Say wording={name}/></h3>
    <Bar part={tally.right} whole={tally.tried}/>
    <p class="figure">
      if tally.tried == 0 { "No answers yet" } else { "{tally.right} of {tally.tried} right" }
    </p>
  </div>
}

// It only repeats a figure that's beside it, so it's hidden from screen readers.
pub view Bar(part: Int, whole: Int) {
  percent = if whole == 0 { 0 } else { part * 100 / whole }

  <div class="bar" aria-hidden="true"><div style.width="{percent}%"></div></div>
}
