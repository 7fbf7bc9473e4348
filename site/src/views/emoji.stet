import ../picture/drawing { Drawing, has_drawing }
import ../rules/words { Noun, Phrase }

// A word's picture. A plural has three small ones, in the room of one.
pub view Emoji(phrase: Phrase) {
  if phrase.is_plural() {
    <span class="several">
      for _ in 0..3 { <span><One noun={phrase.noun}/></span> }
    </span>
  } else {
    <One noun={phrase.noun}/>
  }
}

pub view One(noun: Noun) {
  if has_drawing(noun) { <Drawing class="inline" noun={noun}/> } else { {noun.picture} }
}
