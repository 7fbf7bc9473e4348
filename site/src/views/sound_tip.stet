// Why it's "a" or "an": the first sound of the next word.
import ../rules/contrast { sound_twin }
import ../rules/story { a_or_an }
import ../rules/words { Phrase }
import ../wording { both, first_sound }
import ./listen { Listen }
import ./passage { Written }
import ./say { Say }

pub view SoundTip(phrase: Phrase) {
  <div class="note asking">
    <h3>
      <Say
        wording={both(
          "Nearly! Now listen to the next word.",
          "Майже! Тепер послухай наступне слово.",
        )}
      />
    </h3>
    <p><Say wording={first_sound(phrase)}/></p>
  </div>
  <ul class="twins">
    <Spoken phrase={phrase}/>
    <Spoken phrase={sound_twin(phrase)}/>
  </ul>
}

view Spoken(phrase: Phrase) {
  sound = phrase.first_sound()

  <li>
    <span class="words"><Written article={a_or_an(phrase)}/> " {phrase.text()}"</span>
    <span class="sound">
      "/{sound.symbol}/ is a " if sound.is_vowel { "vowel" } else { "consonant" }
    </span>
    <Listen text="{a_or_an(phrase).word} {phrase.text()}"/>
  </li>
}
