// What's in the picture, and where. The picture is 600 by 230.
import ../rules/places { Place }
import ../rules/scenes { scene }
import ../rules/story { Line }
import ../rules/words { Noun }

// A thing's middle is at (x, y), and its name tag's at (x, tag_y).
pub data Spot { x: Int, y: Int, size: Int, tag_y: Int }

// A prop has its name tag once the story has mentioned it.
pub data Prop { key noun: Noun, spot: Spot, count: Int = 1, is_mentioned: Bool = true }

// The middles of the first and last things that there's room for in the row.
const row_start = 282
const row_end = 549

const roomy_step = 89

pub fn Prop.name(self) -> Text {
  if @count == 1 { "{@noun.word}" } else { @noun.plural() }
}

pub fn Prop.tag_width(self) -> Int { @name().size * 7 + 18 }

fn spot(x: Int, y: Int, size: Int, tag_y: Int? = none) -> Spot {
  Spot { x, y, size, tag_y: tag_y else (y + size / 2 + 14) }
}

// A tag goes above its thing if the row or the friend is in the way below.
table fixed_spot(place: Place, noun: Noun) -> Spot {
  _        | :door         => spot(44, 112, 100)
  _        | :clock        => spot(250, 42, 44)
  :kitchen | :window       => spot(350, 58, 80)
  _        | :window       => spot(520, 58, 80)
  _        | :milk         => spot(478, 55, 34)
  _        | :honey        => spot(540, 55, 34)
  _        | :sun          => spot(536, 42, 54)
  _        | :moon         => spot(500, 42, 28)
  _        | :bus          => spot(415, 102, 60, tag_y: 66)
  _        | :teacher      => spot(326, 98, 60, tag_y: 22)
  _        | :head_teacher => spot(54, 124, 70, tag_y: 45)
  _        | :cook         => spot(440, 66, 56)
  _        | :salt         => spot(520, 78, 32)
  _        | :slide        => spot(390, 84, 92, tag_y: 22)
  _        | _             => spot(350, 52, 44)
}

// The place's fixtures are there from the start. Everything else appears as the lines bring it in.
pub fn props(place: Place, lines: [Line]) -> List<Prop> {
  here = scene(place)
  found = (here.usual + here.unique).map(fixture => Prop {
    noun: fixture.noun,
    spot: fixed_spot(place, fixture.noun),
    is_mentioned: lines.any(line => line.mentions(fixture.noun)),
  })

  var row = List<Noun>()
  for line in lines {
    noun = line.topic.noun() else continue
    if not row.has(noun) and not found.any(prop => prop.noun == noun) { row.push(noun) }
  }

  // A fifth thing makes the others move up.
  step = min(roomy_step, (row_end - row_start) / max(row.size - 1, 1))
  var things = List<Prop>()
  for i, noun in row {
    things.push(Prop {
      noun,
      spot: spot(row_start + i * step, 168, 44),
      count: if lines.any(line => line.mentions(noun) and line.topic.is_plural()) { 3 } else { 1 },
    })
  }

  if not tags_fit(things, step) {
    for i, edit thing in things {
      thing.spot.tag_y += if i % 2 == 0 { -5 } else { 15 }
    }
  }

  found + things
}

// Whether the row's tags can all be on one level.
fn tags_fit(row: [Prop], step: Int) -> Bool {
  for i in 1..row.size {
    if row[i - 1].tag_width() + row[i].tag_width() >= 2 * step { return false }
  }

  true
}
