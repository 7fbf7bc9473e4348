// A picture of what the story has introduced so far, which is what a reader has in mind.
import ../rules/phase { Phase }
import ../rules/reading { Reading }
import ../rules/words { Noun }
import ./backdrop { Backdrop }
import ./drawing { Drawing, has_drawing }
import ./person { Look, Mood, Person, friend_look, head_teacher_look, hero_look, teacher_look }
import ./props { Prop, props }

table mood(phase: Phase) -> Mood {
  :choosing or :explained(_, _) => :calm
  :questioned(_)                => :puzzled
  :marked(_) or :story_over(_)  => :glad
}

pub view Picture(reading: Reading, phase: Phase) {
  puzzle = reading.puzzle

  // The gap's own thing only joins the picture once the gap has been filled.
  lines = if phase.written(puzzle) is some(article) {
    puzzle.opening + [puzzle.gap.filled(article)]
  } else {
    puzzle.opening
  }

  shown = props(reading.place, lines)
  names = shown.map(prop => prop.name()).join(", ")

  <svg
    class="picture place-{reading.place.name}"
    viewBox="0 0 600 230"
    role="img"
    aria-label="The {reading.place.word}, with: {names}"
  >
    <Backdrop place={reading.place}/>
    for prop in shown {
      <Thing
        prop={prop}
        is_lit={phase is :marked(_) | :explained(_, _) and prop.noun == puzzle.noun()}
      />
    }
    if reading.place is :kitchen | :bedroom {
      <Person x={160} y={216} look={hero_look(reading.cast.hero)} mood={mood(phase)}/>
    } else {
      <Person x={118} y={216} look={friend_look(reading.cast.friend)} mood={:calm}/>
      <Person x={190} y={216} look={hero_look(reading.cast.hero)} mood={mood(phase)}/>
    }
    // These come last, so that nothing is drawn over them.
    for prop in shown.filter(prop => prop.is_mentioned) { <Tag prop={prop}/> }
  </svg>
}

view Thing(prop: Prop, is_lit: Bool) {
  size = prop.spot.size

  <g transform="translate({prop.spot.x} {prop.spot.y})">
    <g class="thing">
      if is_lit { <circle class="glow" r={size * 3 / 4}/> }
      match prop.noun {
        :door => <Door/>
        :window => <Window/>
        :teacher => <Adult look={teacher_look}/>
        :head_teacher => <Adult look={head_teacher_look}/>
        _ if prop.count == 3 => for (x, y) in [(0, -16), (-16, 4), (16, 4)] key x {
          <One noun={prop.noun} x={x} y={y} size={30}/>
        }
        else => <One noun={prop.noun} x={0} y={0} size={size}/>
      }
    </g>
  </g>
}

view One(noun: Noun, x: Int, y: Int, size: Int) {
  // An emoji is a little larger than its size of type.
  side = size * 7 / 6

  if has_drawing(noun) {
    <Drawing noun={noun} x={x - side / 2} y={y - side / 2} width={side} height={side}/>
  } else {
    <text class="emoji" x={x} y={y} font-size={size}>{noun.picture}</text>
  }
}

view Tag(prop: Prop) {
  width = prop.tag_width()

  <g class="name-tag" transform="translate({prop.spot.x} {prop.spot.tag_y})">
    <rect x={-width / 2} y="-10" width={width} height="20" rx="10" fill="#fffefa"/>
    <text class="tag">{prop.name()}</text>
  </g>
}

view Adult(look: Look) {
  <g transform="scale(1 1.12)"><Person x={0} y={68} look={look} mood={:calm}/></g>
}

view Door() {
  <rect
    x="-30"
    y="-62"
    width="60"
    height="120"
    rx="3"
    fill="#b9773f"
    stroke="#fff"
    stroke-width="4"
  />
  <path d="M-18 -48h36v40h-36zM-18 10h36v36h-36z" fill="#a56632"/>
  <circle cx="21" cy="1" r="4" fill="#ffd23f"/>
}

view Window() {
  <rect class="glass" x="-46" y="-38" width="92" height="76" rx="4"/>
  <path
    d="M-46 -38h92v76h-92zM0 -38v76M-46 6h92"
    fill="none"
    stroke="#fff"
    stroke-width="5"
    stroke-linejoin="round"
  />
}
