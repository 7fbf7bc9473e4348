// How she's doing, for her or for a teacher.
import ../rules/deck { Card }
import ../rules/marking { Cause }
import ../state
import ../wording { Wording, both }
import ./emoji { Emoji }
import ./say { Say }
import ./skills { Bar, Skills }
import ./start_over { StartOver }

pub view Progress() {
  <div class="two-columns">
    <div class="column">
      <Skills/>
      <Causes/>
      <StartOver/>
    </div>
    <Waiting/>
  </div>
}

table describe(cause: Cause) -> Wording {
  :noun      => both("The noun: can we count it? Is it plural?", "Слово: чи можна порахувати? Чи це множина?")
  :situation => both("The situation: do we know which?", "Ситуація: чи знаємо, яке саме?")
  :slip      => both("Just a slip", "Просто помилка в артиклі")
}

view Causes() {
  causes = state.drill.causes
  total = Cause.all.sum(cause => causes.count(cause))

  <section class="panel">
    <h2><Say wording={both("What were the misses about?", "У чому були помилки?")}/></h2>
    for cause in Cause.all {
      <div class="cause">
        <p><Say wording={describe(cause)}/></p>
        <b>{causes.count(cause)}</b>
        <Bar part={causes.count(cause)} whole={total}/>
      </div>
    }
  </section>
}

view Waiting() {
  deck = state.drill.deck

  <section class="panel">
    <h2><Say wording={both("Sentences that will come back", "Речення, які ще повернуться")}/></h2>
    <p>
      <Say
        wording={both(
          "A sentence that you miss comes back between stories, until you get it right on two visits in a row.",
          "Речення з помилкою повертається між історіями, доки не впораєшся з ним двічі поспіль.",
        )}
      />
    </p>
    <p class="totals">"{deck.cards.size} waiting, {deck.learned} learned"</p>
    <ul class="cards">
      for i, card in deck.cards.sorted_by(card => card.due) key i { <WaitingCard card={card}/> }
    </ul>
  </section>
}

view WaitingCard(card: Card) {
  gap = card.contrast.told.gap

  <li>
    <span aria-hidden="true"><Emoji phrase={gap.phrase}/></span>
    <span class="sentence">"{gap.frame.before}___ {gap.phrase.text()}{gap.frame.after}"</span>
    <span class="badge" class.success={card.has_passed_once}>
      "{Int(card.has_passed_once)} of 2"
    </span>
  </li>
}
