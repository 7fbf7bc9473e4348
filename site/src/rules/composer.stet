// Composes a story from a scene. It decides what happens and in what order, and never which article
// a gap takes.
import json { Json }
import random { Rng }
import ./cast { Cast }
import ./places { Place, usually_has }
import ./scenes { Fixture, Plot, scene }
import ./story { Gap, Line }
import ./words { Phrase }

// Some lines to read, and then a gap to fill.
pub data Beat { lines: List<Line> = [], gap: Gap }
pub Beat is Json

// A verb like "spill" comes only after a mention of its stuff, in these lines or in an earlier gap.
// And there are never three of any stuff, which would leave it open which was meant.
pub spec fn introduces_its_stuff(opening: [Line], beats: [Beat]) -> Bool {
  counts_only_things(opening)
    and beats.all(beat => counts_only_things(beat.lines))
    and every i in 0..beats.size {
      not beats[i].gap.takes_part or is_introduced(opening, beats, i)
    }
}

spec fn is_introduced(opening: [Line], beats: [Beat], position: Int) -> Bool {
  noun = beats[position].gap.phrase.noun
  opening.any(line => line.mentions(noun))
    or any earlier in 0..position { beats[earlier].gap.phrase.noun == noun }
}

spec fn counts_only_things(lines: [Line]) -> Bool {
  lines.all(line => not (line.topic is :three(noun) and noun.kind.can_be_stuff()))
}

// What a story gives extra practice in.
pub type Focus = anything | nouns | situations | sounds
pub Focus is Json

// How much of a plot is told, and how its thing comes in.
type Telling = first_only | both_sentences | after_lead_in | one_of_three

type Wish = any_thing | countable | stuff | misleading_spelling

fn Wish.is_met_by(self, thing: Phrase) -> Bool {
  match self {
    :any_thing => true
    :countable => thing.noun.kind == :countable
    :stuff => thing.noun.kind.can_be_stuff()
    :misleading_spelling => thing.has_misleading_spelling()
  }
}

fn pick<T: Copy>(edit rng: Rng, items: [T]) -> T {
  rng.choice(items) else panic("there's nothing to pick from")
}

// The focus comes first, so that no other wish can use up the only plot that meets it.
fn outline(edit rng: Rng, focus: Focus) -> List<(Wish, Telling)> {
  claim result.all(((wish, telling)) => telling != :one_of_three or wish == :countable)

  extra: (Wish, Telling) = match focus {
    :nouns => (:stuff, :first_only)
    :sounds => (:misleading_spelling, :first_only)
    :situations => (:any_thing, :after_lead_in)
    :anything => if rng.chance(0.5) {
      (:misleading_spelling, :first_only)
    } else {
      (:any_thing, :after_lead_in)
    }
  }

  [
    extra,
    (:stuff, if rng.chance(0.6) { :both_sentences } else { :first_only }),
    (:countable, :both_sentences),
    (:countable, if rng.chance(0.3) { :one_of_three } else { :first_only }),
  ]
}

fn tell(cast: Cast, plot: Plot, thing: Phrase, stand_in: Phrase?, telling: Telling) -> List<Beat> {
  proved require telling != :one_of_three or thing.noun.kind == :countable
  claim introduces_its_stuff([], result)

  // Once a thing is in the story, it needs no adjective.
  short = Phrase { ..thing, adjective: none }
  lead_in = cast.frame(plot.lead_in)
  first = Gap { frame: cast.frame(plot.first), phrase: thing, lead_in, stand_in }
  second = Gap {
    frame: cast.frame(plot.second),
    phrase: short,
    takes_part: plot.takes_part,
    lead_in: first.frame,
    stand_in,
  }

  follow_up = Gap { ..first, phrase: short }

  match telling {
    :first_only => [Beat { gap: first }]
    :both_sentences => [Beat { gap: first }, Beat { gap: second }]
    :after_lead_in => [
      Beat { lines: [Line { frame: lead_in, topic: :one(thing) }], gap: follow_up },
    ]
    // There's no second sentence, since it could be about this one or either of the others.
    :one_of_three => [
      Beat { lines: [Line { frame: lead_in, topic: :three(thing.noun) }], gap: follow_up },
    ]
  }
}

// Tells each wish with a plot of its own. A wish that no remaining plot can meet is passed over.
fn tell_plots(edit rng: Rng, place: Place, cast: Cast, focus: Focus) -> List<Beat> {
  claim introduces_its_stuff([], result)

  var plots = scene(place).plots, threads = List<List<Beat>>(), has_something_new = false
  rng.shuffle(edit plots)
  for (wish, planned) in outline(edit rng, focus) {
    // Each thread brings in its own stuff, so they can be told in any order.
    invariant every thread in threads { introduces_its_stuff([], thread) }

    position =
      plots.find_where(plot => plot.things.any(thing => wish.is_met_by(thing))) else continue
    plot = plots.remove(position)
    thing = pick(edit rng, plot.things.filter(thing => wish.is_met_by(thing)))
    stand_in = rng.choice(plot.things.filter(other => not other.noun.could_be(thing.noun)))

    // The last thing has to be a new one, if all the others were usual here or had a lead-in.
    telling = if planned == :one_of_three and not has_something_new {
      Telling.first_only
    } else {
      planned
    }

    if telling is :first_only | :both_sentences and not usually_has(place, thing.noun) {
      has_something_new = true
    }

    threads.push(tell(cast, plot, thing, stand_in, telling))
  }

  rng.shuffle(edit threads)
  proof threads_can_be_joined(threads)
  threads.flat_map(thread => thread)
}

proof fn threads_can_be_joined(threads: [List<Beat>]) {
  require every thread in threads { introduces_its_stuff([], thread) }
  claim introduces_its_stuff([], threads.flat_map(thread => thread))

  if not threads.is_empty() { threads_can_be_joined(threads[..threads.size - 1]) }
}

fn glance_at(cast: Cast, fixture: Fixture) -> Beat {
  phrase = Phrase { noun: fixture.noun }
  Beat {
    gap: Gap { frame: cast.frame(fixture.sentence), phrase, lead_in: cast.frame(fixture.lead_in) },
  }
}

pub fn compose(place: Place, cast: Cast, focus: Focus, seed: Int) -> List<Beat> {
  claim introduces_its_stuff([], result)

  var rng = random.new(seed)
  here = scene(place)
  var beats = tell_plots(edit rng, place, cast, focus)

  // A fixture may come between two mentions, so she has to look back further than one line.
  var fixtures = [pick(edit rng, here.unique)].list()
  if rng.chance(0.6) { fixtures.push(pick(edit rng, here.usual)) }
  for fixture in fixtures {
    beats.insert(rng.between(1, beats.size), glance_at(cast, fixture))
  }

  beats[0].lines.insert(0, Line { frame: cast.frame(here.setting), topic: :place(place) })
  beats
}
