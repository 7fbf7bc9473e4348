// What's in the picture, and where. The picture is 600 by 230.
import ../rules/places { Place }
import ../rules/scenes { scene }
import ../rules/story { Line }
import ../rules/words { Noun }

pub data Spot { x: Int, y: Int, size: Int }

// A prop has its name tag once the story has mentioned it.
pub data Prop { key noun: Noun, spot: Spot, count: Int = 1, is_mentioned: Bool = true }

pub fn Prop.name(self) -> Text {
  if @count == 1 { "{@noun.word}" } else { @noun.plural() }
}

fn spot(x: Int, y: Int, size: Int) -> Spot { Spot { x, y, size } }

table fixed_spot(place: Place, noun: Noun) -> Spot {
  _        | :door         => spot(44, 112, 100)
  _        | :clock        => spot(250, 42, 44)
  :kitchen | :window       => spot(350, 58, 80)
  _        | :window       => spot(520, 58, 80)
  _        | :milk         => spot(478, 55, 34)
  _        | :honey        => spot(540, 55, 34)
  _        | :sun          => spot(536, 42, 54)
  _        | :moon         => spot(500, 42, 28)
  _        | :bus          => spot(415, 102, 60)
  _        | :teacher      => spot(326, 98, 60)
  _        | :head_teacher => spot(54, 124, 70)
  _        | :cook         => spot(440, 66, 56)
  _        | :salt         => spot(520, 78, 32)
  _        | :slide        => spot(390, 84, 92)
  _        | _             => spot(350, 52, 44)
}

// The place's fixtures are there from the start. Everything else appears as the lines bring it in.
pub fn props(place: Place, lines: [Line]) -> List<Prop> {
  here = scene(place)
  var found = (here.usual + here.unique).map(fixture => Prop {
    noun: fixture.noun,
    spot: fixed_spot(place, fixture.noun),
    is_mentioned: lines.any(line => line.mentions(fixture.noun)),
  })

  var x = 282
  for line in lines {
    noun = line.topic.noun() else continue
    if found.any(prop => prop.noun == noun) { continue }
    found.push(Prop {
      noun,
      spot: spot(x, 168, 44),
      count: if line.topic is :three(_) { 3 } else { 1 },
    })

    x += 89
  }

  found
}
