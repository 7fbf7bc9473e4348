// The people, each drawn standing with their feet at (x, y).
import ../rules/cast { Friend, Hero }

type Hairstyle = short | long | bunches

pub type Look { skin: Literal, hair: Literal, hairstyle: Hairstyle, jumper: Literal }

pub table hero_look(hero: Hero) -> Look {
  :olia   => Look { skin: "#fbd5b5", hair: "#d99a3d", hairstyle: :bunches, jumper: "#2f74d6" }
  :taras  => Look { skin: "#f8cfae", hair: "#6b4423", hairstyle: :short, jumper: "#2f74d6" }
  :marta  => Look { skin: "#f8cfae", hair: "#4a2c1a", hairstyle: :long, jumper: "#f2b705" }
  :danylo => Look { skin: "#fbd5b5", hair: "#e0b358", hairstyle: :short, jumper: "#f2b705" }
}

pub table friend_look(friend: Friend) -> Look {
  :emma  => Look { skin: "#fde0c8", hair: "#c1502e", hairstyle: :long, jumper: "#3d9a6b" }
  :sam   => Look { skin: "#fbd5b5", hair: "#3b2a20", hairstyle: :short, jumper: "#d9574a" }
  :grace => Look { skin: "#a56b45", hair: "#231713", hairstyle: :bunches, jumper: "#d9574a" }
  :amir  => Look { skin: "#d9a273", hair: "#231713", hairstyle: :short, jumper: "#3d9a6b" }
}

pub const teacher_look = Look {
  skin: "#e8b88c",
  hair: "#54433a",
  hairstyle: :short,
  jumper: "#7a5c3e",
}

pub const head_teacher_look = Look {
  skin: "#f8cfae",
  hair: "#b9bcc4",
  hairstyle: :long,
  jumper: "#7a4a9e",
}

pub type Mood = calm | glad | puzzled

pub view Person(x: Int, y: Int, look: Look, mood: Mood) {
  <g transform="translate({x} {y})" stroke-linecap="round">
    <ellipse rx="28" ry="5" opacity="0.13"/>
    <path d="M-8 -36v31M8 -36v31" stroke="#3b4256" stroke-width="11"/>
    <path d={arms(mood)} fill="none" stroke={look.jumper} stroke-width="10"/>
    <rect x="-18" y="-78" width="36" height="48" rx="12" fill={look.jumper}/>
    <path d="M-8 -77L0 -66L8 -77z" fill="#fff"/>
    <g transform="translate(0 -99)"><Head look={look} mood={mood}/></g>
  </g>
}

table arms(mood: Mood) -> Literal {
  :calm    => "M-15 -70L-25 -42M15 -70L25 -42"
  :glad    => "M-15 -70L-42 -82M15 -70L42 -82"
  :puzzled => "M-15 -70L-25 -42M15 -70L38 -72L38 -92"
}

table mouth(mood: Mood) -> Literal {
  :calm    => "M-6 11q6 5 12 0"
  :glad    => "M-7 9q7 13 14 0z"
  :puzzled => "M-4 13l8 -1"
}

view Head(look: Look, mood: Mood) {
  match look.hairstyle {
    :short => {}
    :long => <path d="M-27 26v-28a27 27 0 0 1 54 0v28z" fill={look.hair}/>
    :bunches => <path d="M-27 0l-4 12M27 0l4 12" stroke={look.hair} stroke-width="15"/>
  }
  <circle r="23" fill={look.skin}/>
  <path d="M-24 0a24 25 0 0 1 48 0q-10 -4 -16 -14q-12 12 -32 14z" fill={look.hair}/>
  <path d="M-8 2v2M8 2v2" stroke="#2b2320" stroke-width="4"/>
  <path d="M-15 10h1M14 10h1" stroke="#f0786a" stroke-width="6" opacity="0.4"/>
  <path
    d={mouth(mood)}
    fill={if mood == :glad { "#8c2f2a" } else { "none" }}
    stroke="#8c2f2a"
    stroke-width="2"
  />
}
