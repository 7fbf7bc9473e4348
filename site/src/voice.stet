// Reads English aloud, if the browser can.
import browser

pub port Voice {
  is_available() -> Bool
  say(text: Str)
}

pub data BrowserVoice {}

pub BrowserVoice is Voice {
  fn is_available(self) -> Bool { window.supports("speechSynthesis") }

  fn say(self, text: Str) {
    utterance = SpeechSynthesisUtterance(text)
    utterance.lang = "en-GB"
    utterance.rate = 0.85
    window.speech_synthesis.cancel()
    window.speech_synthesis.speak(utterance)
  }
}
