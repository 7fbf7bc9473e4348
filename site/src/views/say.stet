import ../state
import ../wording { Wording }

// English, with its Ukrainian below it unless that's been turned off.
pub view Say(wording: Wording) {
  <span class="english">{wording.english}</span>
  <Ukrainian text={wording.ukrainian}/>
}

pub view Ukrainian(text: Str) {
  if state.shows_ukrainian { <span class="ukrainian" lang="uk">{text}</span> }
}
