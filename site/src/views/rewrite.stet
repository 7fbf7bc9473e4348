// After a miss: what she misjudged, and the same sentence after two openings.
import ../rules/contrast { Contrast }
import ../rules/marking { correction, diagnose }
import ../rules/story { Article }
import ../state
import ../wording { both, facts, finding, why }
import ./opening { Opening }
import ./say { Say }

pub view Rewrite(contrast: Contrast, choice: Article, reply: Bool, ...div) {
  (told, retold) = (contrast.told, contrast.retold)

  <div
    class="note"
    tabindex="-1"
    on.keydown.enter.prevent={if not event.repeat { state.go_on() }}
    ...
  >
    <h3><Say wording={finding(diagnose(told, choice, reply))}/></h3>
    for fact in facts(told, choice, reply) key fact.english { <p><Say wording={fact}/></p> }
  </div>
  <Opening
    class="told"
    title={both("This story", "Ця історія")}
    puzzle={told}
    written={correction(told, choice)}
    struck={choice}
  />
  <p class="because"><Say wording={why(told)}/></p>
  <Opening
    class="retold"
    title={both("A different opening", "Інший початок")}
    puzzle={retold}
    written={correction(retold, choice)}
  />
  <p class="because"><Say wording={why(retold)}/></p>
}
