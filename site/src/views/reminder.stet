// The whole method in three lines.
import ../wording { both }
import ./passage { Written }
import ./say { Say }

pub view Reminder() {
  <section class="panel reminder" aria-label="How to choose">
    <dl>
      <dt><Written article={:the}/></dt>
      <dd>
        <Say
          wording={both(
            "We know which: it or they came before, or there’s only one.",
            "Знаємо, яке чи які саме: про це вже йшлося або воно єдине.",
          )}
        />
      </dd>
      <dt><Written article={:a}/> <Written article={:an}/></dt>
      <dd>
        <Say
          wording={both(
            "It’s new, we can count it, and it isn’t plural.",
            "Щось нове в однині, що можна порахувати.",
          )}
        />
      </dd>
      <dt><Written article={:nothing}/></dt>
      <dd>
        <Say
          wording={both(
            "It’s new, and it’s plural or we can’t count it.",
            "Щось нове у множині або те, чого не рахують: без артикля.",
          )}
        />
      </dd>
    </dl>
  </section>
}
