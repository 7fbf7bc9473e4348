// The whole drill: where the pupil is, and what each thing that she can do leads to. A step that
// doesn't belong to the current phase does nothing, so a second press can't count twice.
import json { Json }
import ./cast { Cast, Friend, Hero }
import ./composer { Focus }
import ./contrast { Contrast, contrast }
import ./deck { Deck }
import ./first_story { first_story }
import ./grammar { Puzzle }
import ./marking { Cause, correction, diagnose, question, verdict }
import ./mending { mended_deck, mended_revisit }
import ./phase { Phase }
import ./places { Place }
import ./reading { Reading }
import ./revisit { Revisit }
import ./scores { Causes, Scores }
import ./story { Article }

part drill_save, drill_spec

// A break may go over this for new misses, and for its first older pair.
const usual_revisits_between_stories = 3

pub type Drill {
  pub readonly day: Size = 1,
  pub readonly reading: Reading,
  // While there's a revisit, it's what is on the page, and `reading` is the story that she just
  // left.
  pub readonly revisit: Revisit? = none,
  pub readonly revisits_since_story: Int = 0,
  // How many of those revisits were of new misses.
  pub readonly new_misses_since_story: Int = 0,
  pub readonly deck: Deck = Deck(),
  pub readonly phase: Phase = :choosing,
  pub readonly scores: Scores = Scores {},
  pub readonly causes: Causes = Causes {},
  // What tripped her last, which the next story has more of.
  pub readonly focus: Focus = :anything,
  // Where she has asked for the next story to be, while a question or a break comes before it.
  pub readonly chosen_place: Place? = none,
}
  claim if @revisit is some(revisit) {
    @phase.fits(revisit.puzzle()) and @phase is not :story_over(_)
  } else {
    @phase.fits(@reading.puzzle)
  }
  claim every pub method { @keeps_progress_of(old self) }
  claim every pub method except [choose_place] {
    if old @chosen_place is some(place) {
      @heads_for(place, old self)
    } else {
      @chosen_place is none
    }
  }

pub fn Drill.new() -> Drill { Drill { reading: first_story() } }

pub fn Drill.puzzle(self) -> read Puzzle { puzzle_on_page(@reading, @revisit) }

fn puzzle_on_page(reading: Reading, revisit: Revisit?) -> read Puzzle {
  if revisit is some(open) { open.puzzle() } else { reading.puzzle }
}

// Whether she's on the first gap of a story or of a revisit.
pub fn Drill.is_at_a_beginning(self) -> Bool {
  if @revisit is some(revisit) {
    not revisit.is_on_second_side()
  } else {
    @reading.verdicts.is_empty()
  }
}

// The deck's clock.
pub fn Drill.gaps_answered(self) -> Int { @scores.meaning.tried }

// What she's shown if she misses this gap.
pub fn Drill.contrast(self) -> Contrast {
  claim result.told.gap == @puzzle().gap and result.told.standing() == @puzzle().standing()
  claim every choice: Article {
    correction(result.told, choice) == correction(@puzzle(), choice)
  }

  // The cause that she's shown with the contrast is the one that's counted.
  claim every choice: Article {
    every reply: Bool {
      diagnose(result.told, choice, reply) == diagnose(@puzzle(), choice, reply)
    }
  }

  // In a story, the different opening always refuses the article that a miss puts in.
  claim every choice: Article {
    if @revisit is none and verdict(@puzzle(), choice) == :miss {
      not result.retold.accepts(correction(@puzzle(), choice))
    }
  }

  if @revisit is some(revisit) { revisit.from_here() } else { contrast(@puzzle()) }
}

pub fn Drill.choose(edit self, choice: Article) {
  spec is_miss = verdict((old self).puzzle(), choice) == :miss
  claim if old @phase != :choosing {
    identical(self, old self)
  } else {
    @scores == old @scores.after(@puzzle(), choice)
      and @phase == if is_miss { Phase.questioned(choice) } else { Phase.marked(choice) }
  }

  claim @puzzle() == (old self).puzzle()

  // The contrast that a miss leads to is kept for later, whether or not she stays to see it.
  claim if old @phase == :choosing and is_miss {
    @deck.holds(@contrast()) or @deck.holds(@contrast().reversed())
  }

  // Only the second side of a revisit passes a pair, and `go_on` reaches that only from a first
  // side that wasn't missed.
  claim if old @phase == :choosing {
    match @revisit {
      none if is_miss =>
        @deck.follows_miss(old @deck, @contrast(), @gaps_answered(), is_in_story: true)
      some(revisit) if is_miss =>
        @deck.follows_miss(old @deck, revisit.contrast, @gaps_answered(), is_in_story: false)
      some(revisit) if revisit.is_on_second_side() =>
        @deck.follows_pass(old @deck, revisit.contrast, @gaps_answered())
      else => @deck == old @deck
    }
  }

  claim @focus
    == if old @phase == :choosing and verdict(@puzzle(), choice) == :wrong_sound {
      Focus.sounds
    } else {
      old @focus
    }

  claim self == Drill { ..old self, phase: @phase, scores: @scores, deck: @deck, focus: @focus }

  if @phase != :choosing { return }
  marked = verdict(@puzzle(), choice)
  @scores = @scores.after(@puzzle(), choice)
  @phase = if marked == :miss { :questioned(choice) } else { :marked(choice) }
  if marked == :wrong_sound { @focus = :sounds }

  now = @gaps_answered()
  match @revisit {
    none => if marked == :miss { @deck.miss(@contrast(), now, is_in_story: true) }
    some(revisit) if marked == :miss => @deck.miss(revisit.contrast, now)
    some(revisit) => if revisit.is_on_second_side() { @deck.pass(revisit.contrast, now) }
  }
}

pub fn Drill.reply(edit self, reply: Bool) {
  claim if old @phase is :questioned(choice) {
    @phase == :explained(choice, reply)
  } else {
    identical(self, old self)
  }

  claim @scores == old @scores and @puzzle() == (old self).puzzle()

  // The cause is counted once, and unless it's a slip, it's what the next story has more of.
  claim if old @phase is :questioned(choice) {
    spec found = diagnose(@puzzle(), choice, reply)
    every cause: Cause {
      @causes.count(cause) == (old @causes).count(cause) + Int(cause == found)
    }
      and @focus == match found {
        :noun if question(@puzzle(), choice) == :is_it_plural => Focus.plurals
        :noun => Focus.nouns
        :situation => Focus.situations
        :slip => old @focus
      }
  }

  claim self == Drill { ..old self, phase: @phase, causes: @causes, focus: @focus }

  :questioned(choice) = @phase else return
  cause = diagnose(@puzzle(), choice, reply)
  @causes.add(cause)
  @phase = :explained(choice, reply)
  if cause == :noun {
    @focus = if question(@puzzle(), choice) == :is_it_plural { :plurals } else { :nouns }
  }

  if cause == :situation { @focus = :situations }
}

// The seed is for whatever has to be composed next.
pub fn Drill.go_on(edit self, seed: Int) {
  // Neither a gap nor a question can be skipped.
  claim if old @phase is :choosing | :questioned(_) { identical(self, old self) }
  claim @scores == old @scores and @deck == old @deck

  // No new story begins straight after the last while a contrast is due.
  claim if old @phase is :story_over(_) {
    (@revisit is none) == @deck.cards.all(card => card.due > @gaps_answered())
  }

  // However many are waiting, no story begins while a new miss is due, and new misses never keep
  // the older pairs out of a break.
  claim if @has_new_story(old self) {
    every card in @deck.cards {
      card.due > @gaps_answered()
        or not card.is_new_miss
          and old @revisit is not none
          and old @revisits_since_story > old @new_misses_since_story
    }
  }

  claim @causes == old @causes
  claim match (old @phase, old @revisit) {
    (:choosing | :questioned(_), _) => true
    (:marked(choice) | :explained(choice, _), none) if old @chosen_place is none =>
      @follows_gap(old self, choice)
    (:marked(choice), some(revisit)) if not revisit.is_on_second_side() => self == Drill {
      ..old self,
      phase: :choosing,
      revisit: Revisit { ..revisit, first_answer: correction(revisit.puzzle(), choice) },
    }
    (_, none) => @follows_break(old self, 0, 0, seed)
    else => @follows_break(old self, old @revisits_since_story, old @new_misses_since_story, seed)
  }

  match copy @phase {
    :choosing | :questioned(_) => {}
    :marked(choice) | :explained(choice, _) if @revisit is none => if @chosen_place is none {
      @leave_gap(choice)
    } else {
      @leave_story(seed)
    }
    // A miss ends a revisit, since its explanation has shown both answers.
    :explained(_, _) => @begin_next(seed)
    :marked(choice) => @leave_side(choice, seed)
    :story_over(_) => @leave_story(seed)
  }
}

// Leaves her story for a new one in this place. A question that she has yet to reply to comes
// first, and so do the pairs that a break brings back.
pub fn Drill.choose_place(edit self, place: Place, seed: Int) {
  claim @heads_for(place, old self)
  claim @scores == old @scores and @causes == old @causes and @deck == old @deck

  // It's no way round a question, or round either side of a revisit.
  spec must_answer =
    old @phase is :questioned(_) or old @phase == :choosing and old @revisit is not none
  claim if must_answer { self == Drill { ..old self, chosen_place: place } }

  // Nor round a pair that's due. An older one waits only if this break has had one already.
  spec is_same_break =
    old @revisit is not none or old @phase == :choosing and old @reading.verdicts.is_empty()
  claim if @chosen_place is none {
    every card in @deck.cards {
      card.due > @gaps_answered()
        or not card.is_new_miss
          and is_same_break
          and old @revisits_since_story > old @new_misses_since_story
    }
  }

  // Nothing else keeps her from the new story.
  spec asked = Drill { ..old self, chosen_place: place }
  claim if must_answer {
    true
  } else if old @phase is :marked(choice)
      and old @revisit is some(revisit)
      and not revisit.is_on_second_side() {
    self == Drill {
      ..asked,
      phase: :choosing,
      revisit: Revisit { ..revisit, first_answer: correction(revisit.puzzle(), choice) },
    }
  } else if is_same_break {
    @follows_break(asked, old @revisits_since_story, old @new_misses_since_story, seed)
  } else {
    @follows_break(asked, 0, 0, seed)
  }

  @chosen_place = place
  if @phase == :choosing and @revisit is none { @leave_story(seed) } else { @go_on(seed) }
}

fn Drill.leave_gap(edit self, choice: Article) {
  proved require @revisit is none

  if @reading.to_come.is_empty() {
    @phase = :story_over(choice)
  } else {
    @reading.move_on(choice)
    @phase = :choosing
  }
}

// If she has answered nothing in this story, it's still the break that came before it.
fn Drill.leave_story(edit self, seed: Int) {
  if @phase != :choosing or not @is_at_a_beginning() {
    @revisits_since_story = 0
    @new_misses_since_story = 0
  }

  @begin_next(seed)
}

fn Drill.leave_side(edit self, choice: Article, seed: Int) {
  if edit @revisit is some(revisit) and not revisit.is_on_second_side() {
    revisit.first_answer = correction(revisit.puzzle(), choice)
    @phase = :choosing
  } else {
    @begin_next(seed)
  }
}

fn Drill.begin_next(edit self, seed: Int) {
  claim @follows_break(old self, old @revisits_since_story, old @new_misses_since_story, seed)

  @phase = :choosing
  has_had_older = @revisits_since_story > @new_misses_since_story
  has_room = @revisits_since_story < usual_revisits_between_stories or not has_had_older
  if @deck.next_due(@gaps_answered()) is some(card) and (card.is_new_miss or has_room) {
    @revisit = Revisit { contrast: card.contrast, starts_retold: seed % 2 == 0 }
    @revisits_since_story += 1
    if card.is_new_miss { @new_misses_since_story += 1 }
  } else {
    @revisit = none
    @begin_story(seed)
  }
}

// A day goes through the places in order, unless she chooses one, and has one hero.
fn Drill.begin_story(edit self, seed: Int) {
  proved require @phase == :choosing

  place = @chosen_place else @reading.place.next()
  var hero = @reading.cast.hero
  if place == :kitchen and @chosen_place is none {
    @day += 1
    hero = Hero.all[(@day - 1).floor_mod(Hero.all.size)]
  }

  friend = Friend.all[seed.floor_mod(Friend.all.size)]
  @reading = Reading(place, Cast { hero, friend }, @focus, seed)
  @focus = :anything
  @chosen_place = none
}
