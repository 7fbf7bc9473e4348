// Every word that a gap can come before, with the facts that the page marks by.
import fields
import extra/data_table { DataTable }
import ../rules/story { a_or_an }
import ../rules/translations { plural_translation }
import ../rules/words { Adjective, Kind, Noun, Phrase }
import ../wording { both }
import ./say { Say }

data Entry {
  word: Text,
  ukrainian: Text,
  kind: Text,
  sound: Text,
  example: Text,
  plural: Text = "",
}

Entry is fields.Fields

table describe(kind: Kind) -> Str {
  :countable   => "countable"
  :uncountable => "uncountable"
  :either      => "either way"
  :unique      => "only one"
  :plural      => "always plural"
}

fn entry(phrase: Phrase, ukrainian: Str, kind: Str, example: Str) -> Entry {
  sound = phrase.first_sound()
  Entry {
    word: phrase.first_word(),
    ukrainian,
    kind,
    sound: "/{sound.symbol}/ {if sound.is_vowel { "vowel" } else { "consonant" }}",
    example,
  }
}

fn noun_entry(noun: Noun) -> Entry {
  phrase = Phrase { noun }
  one = "{a_or_an(phrase).word} {noun.word}"
  example = match noun.kind {
    :countable => one
    :uncountable | :plural => "{noun.word}"
    :either => "{one}, {noun.word}"
    :unique => "the {noun.word}"
  }

  var found = entry(phrase, noun.translation, describe(noun.kind), example)
  if plural_translation(noun) is some(ukrainian) { found.plural = "{noun.plural()} — {ukrainian}" }
  found
}

fn adjective_entry(adjective: Adjective) -> Entry {
  phrase = Phrase { noun: :book, adjective }
  entry(phrase, adjective.translation, "adjective", "{a_or_an(phrase).word} {adjective.word} …")
}

const entries = Noun.all.map(noun_entry) + Adjective.all.map(adjective_entry)

pub view WordList() {
  live columns = [
    data_table.column("word", "Word"),
    data_table.column("ukrainian", "Українською"),
    data_table.column("kind", "Kind", filter: true),
    data_table.column("sound", "First sound"),
    data_table.column("example", "The first time"),
    data_table.column("plural", "Plural"),
  ]
  live table =
    data_table.table(entries, row => "{row.word} {row.kind}", @columns, default_sort: "word")

  <section class="panel">
    <h2><Say wording={both("The words in the stories", "Слова з історій")}/></h2>
    <DataTable table={@table} label="Words"/>
  </section>
}
