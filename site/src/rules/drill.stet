// The whole drill: where the pupil is, and what each thing that she can do leads to. A step that
// doesn't belong to the current phase does nothing, so a second press can't count twice.
import json { Json }
import ./cast { Cast, Friend, Hero }
import ./composer { Focus }
import ./contrast { Contrast, contrast }
import ./grammar { Puzzle }
import ./marking { diagnose, verdict }
import ./places { Place }
import ./reading { Reading }
import ./scores { Causes, Scores }
import ./story { Article }

pub type Phase =
  | choosing
  // Her choice was right, or wrong only in its sound.
  | marked(Article)
  // Her choice was a miss, and she has yet to reply to the question about it.
  | questioned(Article)
  | explained(Article, reply: Bool)
  | story_over(last_choice: Article)

pub Phase is Json

pub fn Phase.choice(self) -> Article? {
  match self {
    :choosing => none
    :marked(choice) | :questioned(choice) | :explained(choice, _) | :story_over(choice) => choice
  }
}

// The answer is kept back during the question, since it would give the reply away.
pub fn Phase.shows_answer(self) -> Bool { self is not :choosing | :questioned(_) }

pub type Drill {
  pub readonly reading: Reading,
  pub readonly phase: Phase = :choosing,
  pub readonly scores: Scores = Scores {},
  pub readonly causes: Causes = Causes {},
  pub readonly stories_finished: Size = 0,
  // What tripped her last, which the next story has more of.
  pub readonly focus: Focus = :anything,
}

pub Drill is Json

// Everyone begins with the same story, which was picked for having one of each kind of gap.
const first_seed = 74

pub fn Drill.new() -> Drill {
  Drill { reading: Reading(:kitchen, Cast { hero: :olia, friend: :emma }, :anything, first_seed) }
}

pub fn Drill.puzzle(self) -> read Puzzle { @reading.puzzle }

// What she's shown if she misses this gap.
pub fn Drill.contrast(self) -> Contrast { contrast(@puzzle()) }

pub fn Drill.choose(edit self, choice: Article) {
  spec is_miss = verdict((old self).puzzle(), choice) == :miss
  claim if old @phase != :choosing {
    identical(self, old self)
  } else {
    @scores == old @scores.after(@puzzle(), choice)
      and @phase == if is_miss { Phase.questioned(choice) } else { Phase.marked(choice) }
  }

  claim @puzzle() == (old self).puzzle()

  if @phase != :choosing { return }
  marked = verdict(@puzzle(), choice)
  @scores = @scores.after(@puzzle(), choice)
  @phase = if marked == :miss { :questioned(choice) } else { :marked(choice) }
  if marked == :wrong_sound { @focus = :sounds }
}

pub fn Drill.reply(edit self, reply: Bool) {
  claim if old @phase is :questioned(choice) {
    @phase == :explained(choice, reply)
  } else {
    identical(self, old self)
  }

  claim @scores == old @scores and @puzzle() == (old self).puzzle()

  :questioned(choice) = @phase else return
  cause = diagnose(@puzzle(), choice, reply)
  @causes.add(cause)
  @phase = :explained(choice, reply)
  if cause == :noun { @focus = :nouns }
  if cause == :situation { @focus = :situations }
}

// The seed is for whatever has to be composed next.
pub fn Drill.go_on(edit self, seed: Int) {
  // Neither a gap nor a question can be skipped.
  claim if old @phase is :choosing | :questioned(_) { identical(self, old self) }
  claim @scores == old @scores

  match copy @phase {
    :choosing | :questioned(_) => {}
    :marked(choice) | :explained(choice, _) => @leave_gap(choice)
    :story_over(_) => @begin_story(seed)
  }
}

fn Drill.leave_gap(edit self, choice: Article) {
  if @reading.to_come.is_empty() {
    @stories_finished += 1
    @phase = :story_over(choice)
  } else {
    @reading.move_on(choice)
    @phase = :choosing
  }
}

// A day goes through the places in order, and has one hero.
fn Drill.begin_story(edit self, seed: Int) {
  day = @stories_finished / Place.all.size
  place = Place.all[@stories_finished % Place.all.size]
  cast = Cast {
    hero: Hero.all[day % Hero.all.size],
    friend: Friend.all[seed.floor_mod(Friend.all.size)],
  }

  @reading = Reading(place, cast, @focus, seed)
  @focus = :anything
  @phase = :choosing
}

// The day of the story that's on the page, counting from 1.
pub fn Drill.day(self) -> Int {
  is_counted = @phase is :story_over(_)
  (@stories_finished - Int(is_counted)) / Place.all.size + 1
}
