// What the coach says, in simple English and in Ukrainian. The Ukrainian avoids the past tense of
// "you", which would have to guess whether the pupil is a girl or a boy.
import ./rules/grammar { Puzzle }
import ./rules/marking { Cause, Question, diagnose, question }
import ./rules/story { Article, a_or_an }
import ./rules/words { Phrase }

pub data Wording { english: Text, ukrainian: Text }

pub fn both(english: Str, ukrainian: Str) -> Wording { Wording { english, ukrainian } }

pub fn why(puzzle: Puzzle) -> Wording {
  word = puzzle.gap.phrase.word()
  match puzzle.reason() {
    :new_thing => both(
      "It’s new, we can count it, and it isn’t plural: “a” or “an”.",
      "Це щось нове, його можна порахувати, і це однина: a або an.",
    )
    :new_stuff => both(
      "It’s new, and we can’t count it: nothing.",
      "Це щось нове, і англійською його не рахують: без артикля.",
    )
    :portion_or_stuff => both(
      "One portion of {word}: “a” or “an”. Just some: nothing.",
      "Одна порція: a або an. Просто трохи: без артикля.",
    )
    :mentioned =>
      both("We already know this {word}: “the”.", "Ми вже знаємо, про що саме мова: the.")
    :some_or_all => both(
      "All of this {word}: “the”. Just some of it: nothing.",
      "Усе, про що вже йшлося: the. Лише трохи: без артикля.",
    )
    :one_of_several if puzzle.follows_three() => both(
      "It’s one of three, and we don’t know which: “a” or “an”.",
      "Це одне з трьох, і ми не знаємо, яке саме: a або an.",
    )
    :one_of_several => both(
      "It’s one of several, and we don’t know which: “a” or “an”.",
      "Це одне з кількох, і ми не знаємо, яке саме: a або an.",
    )
    :only_one => both("There is only one {word} here: “the”.", "Інших таких тут немає: the.")
    :usual_thing => both(
      "Any {word}: “a”. The one that we expect here: “the”.",
      "Будь-яке: a. Те, що зазвичай тут є: the.",
    )
    :usual_stuff => both(
      "Just some {word}: nothing. The {word} that we expect here: “the”.",
      "Просто трохи: без артикля. Те, що зазвичай тут є: the.",
    )
    :new_plural =>
      both("They’re new, and the word is plural: nothing.", "Це щось нове у множині: без артикля.")
    :known_plural =>
      both("We already know these {word}: “the”.", "Ми вже знаємо, про які саме мова: the.")
    :some_of_them => both(
      "All of these {word}: “the”. Just some of them: nothing.",
      "Усі, про які вже йшлося: the. Лише деякі: без артикля.",
    )
    :usual_plural => both(
      "Just some {word}: nothing. The {word} that we expect here: “the”.",
      "Просто якісь: без артикля. Ті, що зазвичай тут є: the.",
    )
  }
}

pub fn ask(asked: Question, puzzle: Puzzle) -> Wording {
  word = puzzle.gap.phrase.word()
  this = if puzzle.gap.phrase.is_plural() { "these" } else { "this" }
  match asked {
    :can_you_count_it => both(
      "Can you count “{word}” in English: one, two, three?",
      "Чи можна англійською порахувати «{word}»: один, два, три?",
    )
    :is_it_plural => both("Is “{word}” a plural word?", "Чи слово «{word}» — у множині?")
    :was_it_mentioned => both(
      "Has the story told us about {this} {word} before?",
      "Чи в історії вже йшлося про «{word}»?",
    )
    :is_there_only_one => both("Is there only one {word} here?", "Чи «{word}» тут лише одне?")
  }
}

// The true reply to the question, as a whole sentence.
fn fact(asked: Question, puzzle: Puzzle) -> Wording {
  (noun, is_plural) = (puzzle.noun(), puzzle.gap.phrase.is_plural())
  match (asked, asked.true_reply(puzzle)) {
    (:can_you_count_it, true) =>
      both("We can count it: one {noun.word}, two {noun.plural()}.", "Це можна порахувати.")
    (:can_you_count_it, false) =>
      both("We can’t count it: some {noun.word}, more {noun.word}.", "Англійською це не рахують.")
    (:is_it_plural, true) if noun.kind == :plural =>
      both("“{noun.word}” is always plural.", "Це слово завжди у множині.")
    (:is_it_plural, true) => both(
      "“{noun.plural()}” is plural: one {noun.word}, two {noun.plural()}.",
      "Це слово у множині.",
    )
    (:is_it_plural, false) => both(
      "“{noun.word}” isn’t plural: one {noun.word}, two {noun.plural()}.",
      "Це слово в однині.",
    )
    (:was_it_mentioned, true) if is_plural =>
      both("They were in the story before.", "Про них уже йшлося.")
    (:was_it_mentioned, false) if is_plural =>
      both("They weren’t in the story before.", "Про них ще не йшлося.")
    (:was_it_mentioned, true) => both("It was in the story before.", "Про це вже йшлося.")
    (:was_it_mentioned, false) => both("It wasn’t in the story before.", "Про це ще не йшлося.")
    (:is_there_only_one, true) => both("There is only one.", "Інших таких тут немає.")
    (:is_there_only_one, false) if puzzle.follows_three() => both("There are three.", "Їх тут три.")
    (:is_there_only_one, false) => both("There are several.", "Їх тут кілька.")
  }
}

// What she's told after her reply. A fact about the noun wouldn't explain "It was the situation".
pub fn facts(puzzle: Puzzle, choice: Article, reply: Bool) -> List<Wording> {
  asked = question(puzzle, choice)
  var told = [fact(asked, puzzle)].list()
  if asked is :can_you_count_it | :is_it_plural and diagnose(puzzle, choice, reply) == :situation {
    told.push(fact(:was_it_mentioned, puzzle))
  }

  told
}

pub table finding(cause: Cause) -> Wording {
  :noun      => both("It was the noun.", "Річ у самому слові.")
  :situation => both("It was the situation.", "Річ у ситуації.")
  :slip      => both("You knew that! Only the little word slipped.", "Ти це знаєш! Підвів лише артикль.")
}

// An article as the coach names it.
pub fn quoted(article: Article) -> Text {
  if article == :nothing { "nothing" } else { "“{article.word}”" }
}

pub fn praise(puzzle: Puzzle, choice: Article) -> Wording {
  other = puzzle.answers().first_where(answer => answer != choice) else return both("Yes!", "Так!")
  in_ukrainian = if other == :nothing { "без артикля" } else { "з «{other.word}»" }
  both("Yes! And {quoted(other)} is right here too.", "Так! І {in_ukrainian} тут теж правильно.")
}

pub fn first_sound(phrase: Phrase) -> Wording {
  (word, sound) = (phrase.first_word(), phrase.first_sound())
  (kind, in_ukrainian) = if sound.is_vowel {
    ("vowel", "голосного")
  } else {
    ("consonant", "приголосного")
  }

  article = a_or_an(phrase).word
  var said = both(
    "“{word}” starts with the {kind} sound /{sound.symbol}/, so we say “{article}”.",
    "«{word}» починається з {in_ukrainian} звука [{sound.hint}], тому кажемо {article}.",
  )
  if phrase.has_misleading_spelling() {
    said.english.add(" Trust your ears, not the letter!")
    said.ukrainian.add(" Важить звук, а не літера!")
  }

  said
}
