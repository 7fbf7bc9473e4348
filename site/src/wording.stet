// What the coach says, in simple English and in Ukrainian. The Ukrainian avoids the past tense of
// "you", which would have to guess whether the pupil is a girl or a boy.
import ./rules/grammar { Puzzle }
import ./rules/marking { Cause, Question }
import ./rules/story { Article }

pub data Wording { english: Text, ukrainian: Text }

pub fn both(english: Str, ukrainian: Str) -> Wording { Wording { english, ukrainian } }

pub fn why(puzzle: Puzzle) -> Wording {
  word = puzzle.noun().word
  match puzzle.reason() {
    :new_thing => both(
      "“{word}” is new in the story, and we can count it. So it needs “a” or “an”.",
      "«{word}» з’являється вперше, і це можна порахувати. Тому потрібне a або an.",
    )
    :new_stuff => both(
      "“{word}” is new in the story, and we can’t count it. So it needs nothing.",
      "«{word}» з’являється вперше, і англійською це не рахують. Тому артикля немає.",
    )
    :portion_or_stuff => both(
      "“{word}” isn’t known yet. It can be one portion, with “a” or “an”, or just some, with nothing.",
      "«{word}» ще невідоме. Це або одна порція (a, an), або просто трохи (без артикля).",
    )
    :mentioned => both(
      "The story has already told us about this {word}. We know which, so it needs “the”.",
      "Про «{word}» уже йшлося. Ми знаємо, про що саме мова, тому потрібне the.",
    )
    :some_or_all => both(
      "We know this {word}. With “the” it’s all of it, and with nothing it’s just some.",
      "Про «{word}» уже йшлося. З the — усе повністю, а без артикля — лише трохи.",
    )
    :one_of_three => both(
      "There are three {puzzle.noun().plural()}, and we don’t know which this is. So it needs “a” or “an”.",
      "Їх тут три, і ми не знаємо, про що саме мова. Тому потрібне a або an.",
    )
    :only_one => both(
      "There is only one {word} here. Everyone knows which, so it needs “the”.",
      "Інших «{word}» тут немає, тож усі знають, про що мова. Тому потрібне the.",
    )
    :usual_thing => both(
      "We expect to find this here. It can be any {word}, or the usual one.",
      "«{word}» тут зазвичай є. Можна мати на увазі будь-яке (a) або те саме, звичне (the).",
    )
    :usual_stuff => both(
      "We expect to find this here. It can be just some {word}, or the usual {word}.",
      "«{word}» тут зазвичай є. Це може бути просто трохи (без артикля) або те саме, звичне (the).",
    )
  }
}

pub fn ask(question: Question, puzzle: Puzzle) -> Wording {
  noun = puzzle.noun()
  match question {
    :can_you_count_it => both(
      "Can you count “{noun.word}” in English: one, two, three?",
      "Чи можна англійською порахувати «{noun.word}»: один, два, три?",
    )
    :was_it_mentioned => both(
      "Has the story told us about this {noun.word} before?",
      "Чи в історії вже йшлося про «{noun.word}»?",
    )
    :is_there_only_one =>
      both("Is there only one {noun.word} here?", "Чи «{noun.word}» тут лише одне?")
  }
}

// The true reply to the question, as a whole sentence.
pub fn fact(question: Question, puzzle: Puzzle) -> Wording {
  noun = puzzle.noun()
  match (question, question.true_reply(puzzle)) {
    (:can_you_count_it, true) =>
      both("We can count it: one {noun.word}, two {noun.plural()}.", "Це можна порахувати.")
    (:can_you_count_it, false) =>
      both("We can’t count it: some {noun.word}, more {noun.word}.", "Англійською це не рахують.")
    (:was_it_mentioned, true) => both("It was in the story before.", "Про це вже йшлося.")
    (:was_it_mentioned, false) => both("It wasn’t in the story before.", "Про це ще не йшлося.")
    (:is_there_only_one, true) => both("There is only one.", "Інших таких тут немає.")
    (:is_there_only_one, false) => both("There are three.", "Їх тут три.")
  }
}

pub table finding(cause: Cause) -> Wording {
  :noun      => both("It was the noun.", "Річ у самому слові.")
  :situation => both("It was the situation.", "Річ у ситуації.")
  :slip      => both("You knew that! Only the little word slipped.", "Ти це знаєш! Підвів лише артикль.")
}

// An article as the coach names it.
pub fn quoted(article: Article) -> Text {
  if article == :nothing { "nothing" } else { "“{article.word}”" }
}

pub fn praise(puzzle: Puzzle, choice: Article) -> Wording {
  other = puzzle.answers().first_where(answer => answer != choice) else return both("Yes!", "Так!")
  in_ukrainian = if other == :nothing { "без артикля" } else { "з «{other.word}»" }
  both("Yes! And {quoted(other)} is right here too.", "Так! І {in_ukrainian} тут теж правильно.")
}
