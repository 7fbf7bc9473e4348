import icons { Icon }
import ../voice { Voice }

var can_speak = Voice.is_available()

// A button that reads the text aloud. It isn't drawn in a browser that can't.
pub view Listen(text: Str, label: Str? = none) {
  if not @can_speak { return }
  if label is some(words) {
    <button on.click={Voice.say(text)}><Icon name={icons.volume_2}/> {words}</button>
  } else {
    <button class="ghost icon" aria-label="Listen to {text}" on.click={Voice.say(text)}>
      <Icon name={icons.volume_2}/>
    </button>
  }
}
