import ../rules/words { Phrase }

// A word's picture. A plural has three small ones, in the room of one.
pub view Emoji(phrase: Phrase) {
  if phrase.is_plural() {
    <span class="several">
      for _ in 0..3 { <span>{phrase.noun.picture}</span> }
    </span>
  } else {
    {phrase.noun.picture}
  }
}
