// In place of her story and her progress, while what's saved can't be read.
import ../wording { both }
import ./say { Say }
import ./start_over { StartOver }

pub view Unreadable() {
  <section class="panel" role="alert">
    <h2>
      <Say
        wording={both(
          "We can’t open your saved progress.",
          "Не вдається відкрити твої збережені результати.",
        )}
      />
    </h2>
    <p>
      <Say
        wording={both(
          "Reload the page, or tell your teacher. You can also start over from day 1.",
          "Онови сторінку або скажи вчителю. Можна також почати знову з першого дня.",
        )}
      />
    </p>
    <StartOver/>
  </section>
}
