// What's in the picture, and where. The picture is 600 by 230.
import ../rules/places { Place }
import ../rules/scenes { scene }
import ../rules/story { Line }
import ../rules/words { Noun }

pub data Spot { x: Int, y: Int, size: Int }

// A prop has its name tag once the story has mentioned it. `tag_drop` lowers that from its usual
// place.
pub data Prop {
  key noun: Noun,
  spot: Spot,
  count: Int = 1,
  is_mentioned: Bool = true,
  tag_drop: Int = 0,
}

// The middles of the first and last things that there's room for in the row.
const row_start = 282
const row_end = 549

const roomy_step = 89

pub fn Prop.name(self) -> Text {
  if @count == 1 { "{@noun.word}" } else { @noun.plural() }
}

fn spot(x: Int, y: Int, size: Int) -> Spot { Spot { x, y, size } }

table fixed_spot(place: Place, noun: Noun) -> Spot {
  _        | :door         => spot(44, 112, 100)
  _        | :clock        => spot(250, 42, 44)
  :kitchen | :window       => spot(350, 58, 80)
  _        | :window       => spot(520, 58, 80)
  _        | :milk         => spot(478, 55, 34)
  _        | :honey        => spot(540, 55, 34)
  _        | :sun          => spot(536, 42, 54)
  _        | :moon         => spot(500, 42, 28)
  _        | :bus          => spot(415, 102, 60)
  _        | :teacher      => spot(326, 98, 60)
  _        | :head_teacher => spot(54, 124, 70)
  _        | :cook         => spot(440, 66, 56)
  _        | :salt         => spot(520, 78, 32)
  _        | :slide        => spot(390, 84, 92)
  _        | _             => spot(350, 52, 44)
}

// The place's fixtures are there from the start. Everything else appears as the lines bring it in.
pub fn props(place: Place, lines: [Line]) -> List<Prop> {
  here = scene(place)
  var found = (here.usual + here.unique).map(fixture => Prop {
    noun: fixture.noun,
    spot: fixed_spot(place, fixture.noun),
    is_mentioned: lines.any(line => line.mentions(fixture.noun)),
  })

  var row = List<Noun>()
  for line in lines {
    noun = line.topic.noun() else continue
    if not row.has(noun) and not found.any(prop => prop.noun == noun) { row.push(noun) }
  }

  // A fifth thing makes the others move up, and then their tags have to be on two levels.
  step = min(roomy_step, (row_end - row_start) / max(row.size - 1, 1))
  for i, noun in row {
    found.push(Prop {
      noun,
      spot: spot(row_start + i * step, 168, 44),
      count: if lines.any(line => line.mentions(noun) and line.topic.is_plural()) { 3 } else { 1 },
      tag_drop: if step == roomy_step { 0 } else if i % 2 == 0 { -5 } else { 15 },
    })
  }

  found
}
