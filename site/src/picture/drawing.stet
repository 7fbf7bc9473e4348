// The nouns whose emoji shows a pair or a stack, drawn as one.
import ../rules/words { Noun }

pub fn has_drawing(noun: Noun) -> Bool { noun is :glove | :pancake }

pub view Drawing(noun: Noun, ...svg) {
  <svg class="drawing drawing-{noun.name}" viewBox="0 0 100 100" ...>
    match noun {
      :glove => <Glove/>
      :pancake => <Pancake/>
      else => {}
    }
  </svg>
}

const fingers = "M32 54L25 25M44 50L41 13M57 50L58 10M68 54L73 19M64 70L87 50"

view Glove() {
  <g stroke-linecap="round" stroke-linejoin="round">
    <path d={fingers} stroke="#1f5f8f" stroke-width="16"/>
    <path d="M27 50h46l-5 30h-34z" fill="#4aa3df" stroke="#1f5f8f" stroke-width="7"/>
    <path d={fingers} stroke="#4aa3df" stroke-width="11"/>
    <path d="M27 50h46l-5 30h-34z" fill="#4aa3df" stroke="#4aa3df" stroke-width="2"/>
    <rect
      x="30"
      y="78"
      width="42"
      height="18"
      rx="4"
      fill="#ffd23f"
      stroke="#b98a00"
      stroke-width="2.5"
    />
    <path d="M39 82v10M47 82v10M55 82v10M63 82v10" stroke="#b98a00" stroke-width="2"/>
  </g>
}

view Pancake() {
  <ellipse cx="50" cy="54" rx="48" ry="34" fill="#eaf3fb" stroke="#6f9fd0" stroke-width="3"/>
  <ellipse cx="50" cy="54" rx="42" ry="28" fill="#f7d488" stroke="#c98a35" stroke-width="1.5"/>
  <ellipse cx="50" cy="51" rx="39" ry="23" fill="#e09a3a"/>
  <path d="M36 46l15 -7l13 7v6l-15 7l-13 -7z" fill="#f5d04c"/>
  <path d="M36 46l15 -7l13 7l-15 7z" fill="#fff3b0"/>
}
