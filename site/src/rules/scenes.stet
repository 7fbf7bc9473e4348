// The sentences that stories are made from. In each, "_" is the noun phrase, and [hero], [friend]
// and [her] are filled in from the cast.
//
// A sentence with a gap has to read well both when its thing is new and when it's known, since
// that's what lets a different opening change its answer. So its verb can't be one that makes new
// things, as "draws" does. A lead-in has to read well with one thing or with several. A plot lists
// a plural only if all its sentences read well with that.
import ./places { Place }
import ./words { Adjective, Noun, Phrase }

// Two things that happen to any one of `things`. `takes_part` is about the second sentence.
pub data Plot { things: List<Phrase>, lead_in: Text, first: Text, second: Text, takes_part: Bool }

// A sentence about something that's in the place from the start.
pub data Fixture { noun: Noun, lead_in: Text, sentence: Text }

// `spare_plots` have only plurals, and a story can want two, so each scene has two of these.
pub data Scene {
  setting: Text,
  plots: List<Plot>,
  spare_plots: List<Plot>,
  unique: List<Fixture>,
  usual: List<Fixture>,
}

pub fn Scene.all_plots(self) -> List<Plot> { @plots + @spare_plots }

fn plot(things: [Phrase], lines: [Str; 3], takes_part: Bool = false) -> Plot {
  Plot { things, lead_in: lines[0], first: lines[1], second: lines[2], takes_part }
}

fn plain(noun: Noun) -> Phrase { Phrase { noun } }

fn described(adjective: Adjective, noun: Noun) -> Phrase { Phrase { noun, adjective } }

fn several(noun: Noun) -> Phrase { Phrase { noun, in_plural: true } }

table lead_in_for(noun: Noun) -> Str {
  :sun or :moon             => "[hero] is on a strange planet with _."
  :door                     => "[hero] is in a long corridor with _."
  :clock                    => "[hero] is in a little shop with _."
  :teacher or :head_teacher => "[hero] is at a meeting with _."
  :milk or :honey or :lamp  => "Dad hands [hero] _."
  :salt                     => "[friend] hands [hero] _."
  :window                   => "Someone points at _."
  else                      => "[friend] points at _."
}

fn fixture(noun: Noun, sentence: Str) -> Fixture {
  Fixture { noun, lead_in: lead_in_for(noun), sentence }
}

const kitchen = Scene {
  setting: "It is morning. [hero] is in the _.",
  plots: [
    plot(
      [
        plain(:apple), plain(:orange), described(:red, :apple), described(:enormous, :pear),
        several(:apple), several(:orange),
      ],
      ["Dad gives [hero] _.", "[hero] washes _.", "[hero] puts _ in [her] lunch box."],
    ),
    plot(
      [
        plain(:egg), plain(:omelette), described(:big, :egg), described(:ukrainian, :pancake),
        several(:egg), several(:pancake),
      ],
      ["Dad makes _ for [hero].", "[hero] puts _ on [her] plate.", "[hero] cuts _ in half."],
    ),
    plot(
      [
        plain(:uniform), plain(:umbrella), plain(:hat), described(:orange, :scarf),
        plain(:trousers), several(:glove),
      ],
      [
        "Mum buys _ for [hero].",
        "[hero] finds _ on [her] chair.",
        "[hero] tries to fit _ in [her] bag.",
      ],
    ),
    plot(
      [plain(:money), plain(:chocolate), plain(:popcorn)],
      [
        "Grandma hides _ for [hero].",
        "[hero] finds _ under a napkin.",
        "[hero] puts _ in [her] pocket.",
      ],
    ),
    plot(
      [plain(:wool), plain(:jewellery), plain(:paint), plain(:ukulele)],
      ["Grandpa sends [hero] _.", "[hero] takes _ out of a parcel.", "[hero] shows _ to Mum."],
    ),
  ],
  spare_plots: [
    plot(
      [several(:spoon), several(:fork), several(:cup)],
      ["Mum hands [hero] _.", "[hero] dries _ with a towel.", "[hero] puts _ on a tray."],
    ),
    plot(
      [several(:mouse), several(:spider), several(:beetle)],
      ["Grandma points at _.", "[hero] sees _ behind a cupboard.", "Dad chases _ outside."],
    ),
  ],
  unique: [fixture(:clock, "[hero] looks at _."), fixture(:door, "[hero] closes _.")],
  usual: [
    fixture(:window, "[hero] opens _."),
    fixture(:milk, "[hero] puts _ next to [her] bowl."),
    fixture(:honey, "[hero] carries _ to Grandma."),
  ],
}

const street = Scene {
  setting: "[hero] and [friend] are walking down the _.",
  plots: [
    plot(
      [
        plain(:cat), plain(:owl), described(:huge, :dog), described(:old, :horse), several(:dog),
        several(:horse), several(:goose),
      ],
      ["[hero] hears _.", "[hero] sees _ behind a fence.", "[friend] takes a photo of _."],
    ),
    plot(
      [
        described(:old, :key), described(:one_pound, :coin), plain(:mp3_player), plain(:glove),
        several(:key), several(:coin),
      ],
      ["[friend] drops _.", "[hero] picks up _.", "[hero] gives _ to [friend]."],
    ),
    plot(
      [plain(:ambulance), plain(:tractor), described(:yellow, :taxi), plain(:ufo)],
      ["[friend] points at _.", "[hero] waves at _.", "[friend] watches _ go by."],
    ),
    plot(
      [plain(:money), plain(:jewellery), described(:empty, :envelope)],
      ["A lady loses _.", "[hero] finds _ under a bench.", "[hero] hands _ to a police officer."],
    ),
    plot(
      [plain(:paint), plain(:oil)],
      ["Someone spills _.", "Oh no! [hero] steps in _.", "[hero] wipes _ off [her] shoe."],
      takes_part: true,
    ),
  ],
  spare_plots: [
    plot(
      [several(:snail), several(:ant), several(:beetle)],
      ["[friend] spots _.", "[hero] steps over _.", "[friend] moves _ to a safe place."],
    ),
    plot(
      [several(:balloon), several(:hat), several(:umbrella)],
      ["A strong wind blows _ away.", "[hero] runs after _.", "[friend] catches _."],
    ),
  ],
  unique: [fixture(:sun, "[hero] points at _.")],
  usual: [fixture(:bus, "[hero] runs for _.")],
}

const classroom = Scene {
  setting: "[hero] and [friend] are in the _.",
  plots: [
    plot(
      [
        plain(:pencil), plain(:ruler), described(:orange, :crayon), described(:old, :pen),
        several(:pencil), several(:crayon), several(:pen),
      ],
      ["[hero] loses _.", "[hero] finds _ under [her] desk.", "[hero] lends _ to [friend]."],
    ),
    plot(
      [
        described(:ukrainian, :book), described(:english, :book), plain(:atlas),
        described(:useful, :dictionary),
      ],
      ["[friend] brings _ to school.", "[hero] opens _.", "[hero] shows _ to everyone."],
    ),
    plot(
      [plain(:hourglass), plain(:x_ray), plain(:magnet), described(:european, :coin)],
      ["[friend] takes _ out of a box.", "[hero] holds up _.", "Everyone looks at _."],
    ),
    plot(
      [plain(:wool), plain(:glitter), plain(:cardboard)],
      [
        "[friend] hands [hero] _.",
        "[hero] puts _ on [her] desk.",
        "[hero] sticks _ on [her] picture.",
      ],
      takes_part: true,
    ),
    plot(
      [plain(:homework), plain(:money), plain(:invitation)],
      [
        "[friend] is sad about losing _.",
        "[hero] finds _ behind a cupboard.",
        "[hero] gives _ to [friend].",
      ],
    ),
  ],
  spare_plots: [
    plot(
      [several(:mouse), several(:elephant), several(:robot)],
      [
        "[friend] hides _ for a game.",
        "[hero] finds _ in a toy box.",
        "[hero] carries _ to [her] desk.",
      ],
    ),
    plot(
      [plain(:scissors), several(:envelope), several(:feather)],
      ["[friend] loses _.", "[hero] finds _ under a chair.", "[hero] passes _ to [friend]."],
    ),
  ],
  unique: [
    fixture(:teacher, "[hero] says hello to _."),
    fixture(:door, "[hero] closes _."),
    fixture(:clock, "[hero] looks at _."),
  ],
  usual: [fixture(:window, "[hero] opens _.")],
}

const canteen = Scene {
  setting: "It is lunchtime. [hero] and [friend] are in the _.",
  plots: [
    plot(
      [plain(:rice), plain(:spaghetti), plain(:porridge), plain(:borshch)],
      [
        "[friend] hands [hero] _.",
        "[hero] carries _ to [her] table.",
        "Oops! [hero] spills _ on [her] shirt.",
      ],
      takes_part: true,
    ),
    plot(
      [plain(:broccoli), plain(:bread), plain(:pizza), plain(:cake)],
      ["A boy gives [hero] _.", "[hero] puts _ on [her] plate.", "[hero] shares _ with [friend]."],
      takes_part: true,
    ),
    plot(
      [plain(:fork), plain(:spoon), described(:empty, :cup), several(:fork), several(:spoon)],
      ["[friend] drops _.", "[hero] picks up _.", "[hero] washes _."],
    ),
    plot(
      [
        plain(:ice_cream), described(:ukrainian, :biscuit), described(:enormous, :doughnut),
        several(:biscuit), several(:doughnut),
      ],
      [
        "[hero] wins _ in a quiz.",
        "[hero] puts _ on [friend]’s tray.",
        "[friend] eats _ very slowly.",
      ],
      takes_part: true,
    ),
    plot(
      [
        plain(:avocado), plain(:banana), described(:huge, :orange), several(:banana),
        several(:orange),
      ],
      [
        "[hero] brings _ from home.",
        "[hero] takes _ out of [her] bag.",
        "[friend] helps to peel _.",
      ],
    ),
  ],
  spare_plots: [
    plot(
      [several(:strawberry), several(:olive)],
      [
        "A girl gives [hero] _.",
        "[hero] puts _ in a bowl.",
        "Oops! [hero] spills _ on [her] tray.",
      ],
      takes_part: true,
    ),
    plot(
      [several(:tomato), several(:carrot), several(:egg)],
      ["[friend] brings _ for lunch.", "[hero] cuts up _.", "[hero] puts _ in a salad."],
    ),
  ],
  unique: [
    fixture(:head_teacher, "[hero] says hello to _."),
    fixture(:clock, "[hero] looks at _."),
  ],
  usual: [fixture(:salt, "[hero] puts _ on [her] tray."), fixture(:cook, "[hero] smiles at _.")],
}

const playground = Scene {
  setting: "[hero] and [friend] are outside in the _.",
  plots: [
    plot(
      [
        described(:orange, :frisbee), plain(:ball), described(:yellow, :balloon), several(:ball),
        several(:balloon),
      ],
      ["[friend] throws _.", "[hero] catches _.", "Oh no! [hero] throws _ over a wall."],
    ),
    plot(
      [
        plain(:ant), plain(:snail), described(:unusual, :beetle), described(:huge, :spider),
        several(:ant), several(:beetle),
      ],
      ["[friend] points at _.", "[hero] lets _ walk on [her] hand.", "[hero] puts _ on a leaf."],
    ),
    plot(
      [plain(:unicorn), plain(:ufo), plain(:elephant), described(:funny, :octopus)],
      ["[friend] draws _ with chalk.", "[hero] colours in _.", "Everyone laughs at _."],
    ),
    plot(
      [plain(:popcorn), plain(:chocolate), several(:biscuit), several(:sweet)],
      [
        "A girl gives [hero] _.",
        "[hero] puts _ in [her] pocket.",
        "Later, [hero] shares _ with [friend].",
      ],
      takes_part: true,
    ),
    plot(
      [plain(:wood), plain(:cardboard), plain(:rubbish), plain(:glove)],
      ["Someone drops _.", "[hero] picks up _.", "[friend] puts _ in a big bag."],
    ),
  ],
  spare_plots: [
    plot(
      [several(:goose), several(:duck)],
      ["[friend] hears _.", "[hero] watches _ fly by.", "[friend] waves at _."],
    ),
    plot(
      [several(:feather), several(:coin), several(:key)],
      ["[friend] hides _.", "[hero] finds _ by a fence.", "[hero] shows _ to everyone."],
    ),
  ],
  unique: [fixture(:sun, "[hero] points at _."), fixture(:head_teacher, "[hero] waves at _.")],
  usual: [fixture(:slide, "[hero] goes down _.")],
}

const bedroom = Scene {
  setting: "It is evening. [hero] is upstairs in the _.",
  plots: [
    plot(
      [
        plain(:teddy), plain(:unicorn), plain(:elephant), described(:old, :robot), several(:teddy),
        several(:robot),
      ],
      ["Grandma sends [hero] _.", "[hero] puts _ on [her] pillow.", "[hero] says goodnight to _."],
    ),
    plot(
      [plain(:email), described(:honest, :letter), described(:interesting, :poem)],
      ["[hero] writes _.", "[hero] sends _ to Grandpa.", "Grandpa reads _ twice."],
    ),
    plot(
      [plain(:music), described(:ukrainian, :song), described(:english, :song)],
      ["[hero] makes up _.", "[hero] records _ on [her] tablet.", "[hero] sends _ to [friend]."],
    ),
    plot(
      [plain(:homework), plain(:money), plain(:invitation)],
      ["[hero] loses _.", "[hero] finds _ under [her] bed.", "[hero] puts _ in [her] school bag."],
    ),
    plot(
      [plain(:tea), plain(:juice), plain(:milk)],
      [
        "Mum hands [hero] _.",
        "[hero] puts _ next to [her] bed.",
        "Oops! [hero] spills _ on [her] pyjamas.",
      ],
      takes_part: true,
    ),
  ],
  spare_plots: [
    plot(
      [plain(:trousers), several(:sock), several(:scarf)],
      ["Dad washes _ for [hero].", "[hero] folds _.", "[hero] puts _ in a drawer."],
    ),
    plot(
      [several(:book), several(:crayon), several(:hat)],
      ["[hero] trips over _.", "[hero] picks up _.", "[hero] puts _ on a shelf."],
    ),
  ],
  unique: [fixture(:moon, "[hero] looks up at _."), fixture(:door, "[hero] closes _.")],
  usual: [fixture(:lamp, "[hero] turns on _."), fixture(:window, "[hero] opens _.")],
}

pub table scene(place: Place) -> Scene {
  :kitchen    => kitchen
  :street     => street
  :classroom  => classroom
  :canteen    => canteen
  :playground => playground
  :bedroom    => bedroom
}
