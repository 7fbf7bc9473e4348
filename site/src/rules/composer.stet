// Composes a story from a scene. It decides what happens and in what order, and never which article
// a gap takes.
import json { Json }
import random { Rng }
import ./cast { Cast }
import ./places { Place, usually_has }
import ./scenes { Fixture, Plot, Scene, scene }
import ./story { Gap, Line, Topic }
import ./words { Noun, Phrase }

// Some lines to read, and then a gap to fill.
pub data Beat { lines: List<Line> = [], gap: Gap }
pub Beat is Json

// What the grammar and the different openings rely on, in the beats that follow an opening:
// - No stuff is in the plural, which would leave it open which was meant.
// - There are never three of something that isn't counted, such as scissors.
// - A verb like "spill" comes only after a mention of its thing, in the opening or an earlier gap.
pub spec fn is_fit_to_tell(opening: [Line], beats: [Beat]) -> Bool {
  counts_only_things(opening)
    and beats.all(
      beat => counts_only_things(beat.lines) and not is_stuff_in_plural(beat.gap.phrase)
    )
    and every i in 0..beats.size {
      not beats[i].gap.takes_part or is_introduced(opening, beats, i)
    }
}

spec fn is_introduced(opening: [Line], beats: [Beat], position: Int) -> Bool {
  phrase = beats[position].gap.phrase
  opening.any(line => line.tells_about(phrase)) or any earlier in 0..position {
    beats[earlier].gap.phrase.noun == phrase.noun
      and beats[earlier].gap.phrase.kind() == phrase.kind()
  }
}

spec fn counts_only_things(lines: [Line]) -> Bool {
  lines.all(line => match line.topic {
    :place(_) => true
    :three(noun) => noun.kind is :countable | :unique
    :one(phrase) | :filled(_, phrase) => not is_stuff_in_plural(phrase)
  })
}

fn is_stuff_in_plural(phrase: Phrase) -> Bool {
  phrase.in_plural and phrase.noun.kind.can_be_stuff()
}

// What a story gives extra practice in.
pub type Focus = anything | nouns | plurals | situations | sounds
pub Focus is Json

// How much of a plot is told, and how its thing comes in.
type Telling = first_only | both_sentences | after_lead_in | whole_plot | one_of_three | one_of_some

fn Telling.picks_one_out(self) -> Bool { self is :one_of_three | :one_of_some }

fn countable_telling(edit rng: Rng) -> Telling {
  if rng.chance(0.3) { return :one_of_three }
  if rng.chance(0.3) { :one_of_some } else { :first_only }
}

// On average, this has as many new gaps as known ones.
fn plural_telling(edit rng: Rng) -> Telling {
  match rng.below(6) {
    0 | 1 => :first_only
    2 => :whole_plot
    else => :both_sentences
  }
}

// All but the last are for a singular. Food in portions takes "a", so it isn't uncountable.
type Wish =
  | any_thing
  | countable
  | countable_or_portion
  | uncountable
  | misleading_spelling
  | plural

fn Wish.is_met_by(self, thing: Phrase) -> Bool {
  match self {
    :any_thing => not thing.is_plural()
    :countable => thing.kind() == :countable
    :countable_or_portion => thing.kind() is :countable | :either
    :uncountable => thing.kind() == :uncountable
    :misleading_spelling => thing.has_misleading_spelling() and not thing.is_plural()
    :plural => thing.is_plural() and not is_stuff_in_plural(thing)
  }
}

fn pick<T: Copy>(edit rng: Rng, items: [T]) -> T {
  rng.choice(items) else panic("there's nothing to pick from")
}

// The focus comes first, so that no other wish can use up the only plot that meets it. The
// plural comes last, since it has the spare plots to fall back on.
fn outline(edit rng: Rng, focus: Focus) -> List<(Wish, Telling)> {
  claim result.all(((wish, telling)) => not telling.picks_one_out() or wish == :countable)

  extra: (Wish, Telling) = match focus {
    :nouns => (:uncountable, :first_only)
    :plurals => (:plural, if rng.chance(0.5) { :first_only } else { :after_lead_in })
    :sounds => (:misleading_spelling, :first_only)
    :situations => (:any_thing, :after_lead_in)
    :anything => if rng.chance(0.5) {
      (:misleading_spelling, :first_only)
    } else {
      (:any_thing, :after_lead_in)
    }
  }

  [
    extra,
    (:uncountable, if rng.chance(0.6) { :both_sentences } else { :first_only }),
    (:countable_or_portion, :both_sentences),
    (:countable, countable_telling(edit rng)),
    (:plural, plural_telling(edit rng)),
  ]
}

// One plot, as this story has it. Only something countable can be one of several.
type Thread { plot: Plot, thing: Phrase, stand_in: Phrase?, telling: Telling }
  claim not @telling.picks_one_out() or @thing.kind() == :countable
  claim not is_stuff_in_plural(@thing)

fn tell(cast: Cast, thread: Thread) -> List<Beat> {
  claim is_fit_to_tell([], result)

  Thread { plot, thing, stand_in, telling } = thread

  // Once a thing is in the story, it needs no adjective.
  short = Phrase { ..thing, adjective: none }
  lead_in = cast.frame(plot.lead_in)
  first = Gap { frame: cast.frame(plot.first), phrase: thing, lead_in, stand_in }
  second = Gap {
    frame: cast.frame(plot.second),
    phrase: short,
    takes_part: plot.takes_part,
    lead_in: first.frame,
    stand_in,
  }

  follow_up = Gap { ..first, phrase: short }
  brought_in = Beat { lines: [Line { frame: lead_in, topic: :one(thing) }], gap: follow_up }

  match telling {
    :first_only => [Beat { gap: first }]
    :both_sentences => [Beat { gap: first }, Beat { gap: second }]
    :after_lead_in => [brought_in]
    :whole_plot => [brought_in, Beat { gap: second }]
    // There's no second sentence, since it could be about this one or any of the others.
    :one_of_three | :one_of_some => {
      topic = if telling == :one_of_three {
        Topic.three(thing.noun)
      } else {
        Topic.one(Phrase { ..short, in_plural: true })
      }

      [Beat { lines: [Line { frame: lead_in, topic }], gap: follow_up }]
    }
  }
}

// The plot's things that meet the wish, and couldn't be taken for one that the story has already.
fn candidates(plot: Plot, wish: Wish, in_story: [Noun]) -> List<Phrase> {
  plot.things.filter(
    thing => wish.is_met_by(thing) and not in_story.any(noun => noun.could_be(thing.noun))
  )
}

// The spare plots come last, since they have only plurals.
fn shuffled_plots(edit rng: Rng, here: Scene) -> List<Plot> {
  var plots = here.plots, spare = here.spare_plots
  rng.shuffle(edit plots)
  rng.shuffle(edit spare)
  plots.append(spare)
  plots
}

fn pick_stand_in(edit rng: Rng, plot: Plot, thing: Phrase) -> Phrase? {
  others = plot.things.filter(
    other => other.is_plural() == thing.is_plural() and not other.noun.could_be(thing.noun)
  )
  rng.choice(others)
}

// Gives each wish a plot of its own. A wish that no remaining plot can meet is passed over.
fn pick_threads(edit rng: Rng, here: Scene, focus: Focus) -> List<Thread> {
  var plots = shuffled_plots(edit rng, here), threads = List<Thread>(), in_story = List<Noun>()
  for (wish, telling) in outline(edit rng, focus) {
    position =
      plots.find_where(plot => not candidates(plot, wish, in_story).is_empty()) else continue
    plot = plots.remove(position)
    thing = pick(edit rng, candidates(plot, wish, in_story))
    stand_in = pick_stand_in(edit rng, plot, thing)
    in_story.push(thing.noun)
    threads.push(Thread { plot, thing, stand_in, telling })
  }

  threads
}

fn Thread.has_new_singular(self, place: Place) -> Bool {
  @telling is :first_only | :both_sentences
    and not @thing.is_plural()
    and not usually_has(place, @thing.noun)
}

// The outline can't know which things will be picked, and each may be usual here or have a lead-in.
// Then the one that was to be picked out of several comes in as new instead.
fn ensure_a_new_singular(edit threads: List<Thread>, place: Place) {
  if threads.any(thread => thread.has_new_singular(place)) { return }
  for edit thread in threads {
    if thread.telling.picks_one_out() { thread.telling = :first_only }
  }
}

fn tell_threads(cast: Cast, threads: [Thread]) -> List<Beat> {
  claim is_fit_to_tell([], result)

  told = threads.map(thread => tell(cast, thread))
  proof threads_can_be_joined(told)
  told.flat_map(beats => beats)
}

// Each thread brings in its own stuff, so they can be told in any order.
proof fn threads_can_be_joined(threads: [List<Beat>]) {
  require every thread in threads { is_fit_to_tell([], thread) }
  claim is_fit_to_tell([], threads.flat_map(thread => thread))

  if not threads.is_empty() { threads_can_be_joined(threads[..threads.size - 1]) }
}

fn glance_at(cast: Cast, fixture: Fixture) -> Beat {
  phrase = Phrase { noun: fixture.noun }
  Beat {
    gap: Gap { frame: cast.frame(fixture.sentence), phrase, lead_in: cast.frame(fixture.lead_in) },
  }
}

// A seed gives the same story only as long as the random numbers are drawn in the same order.
pub fn compose(place: Place, cast: Cast, focus: Focus, seed: Int) -> List<Beat> {
  claim is_fit_to_tell([], result)

  var rng = random.new(seed)
  here = scene(place)
  var threads = pick_threads(edit rng, here, focus)
  ensure_a_new_singular(edit threads, place)
  rng.shuffle(edit threads)
  var beats = tell_threads(cast, threads)

  // A fixture may come between two mentions, so she has to look back further than one line.
  var fixtures = [pick(edit rng, here.unique)].list()
  if rng.chance(0.6) { fixtures.push(pick(edit rng, here.usual)) }
  for fixture in fixtures {
    beats.insert(rng.between(1, beats.size), glance_at(cast, fixture))
  }

  beats[0].lines.insert(0, Line { frame: cast.frame(here.setting), topic: :place(place) })
  beats
}
