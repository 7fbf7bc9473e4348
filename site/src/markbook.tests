// The record that a teacher would keep by watching the screen, and following the README's rules.
import ./reader { Finding, Mark, is_a_or_an }

// A sentence with its gap still empty, and the lines of its two openings.
pub data Pair { sentence: Text, told: List<Text>, retold: List<Text> }

// It makes no difference which side she missed.
fn Pair.is_same_as(self, other: Pair) -> Bool {
  @sentence == other.sentence and [@told, @retold].sorted() == [other.told, other.retold].sorted()
}

pub data Waiting { pair: Pair, due: Int, passes: Int }

pub const places: List<Text> = ["Breakfast", "To school", "Lesson", "Lunch", "Playtime", "Evening"]

pub data Markbook {
  // Whether she was right, each time that the skill was tried.
  meaning: List<Bool> = [],
  sound: List<Bool> = [],
  findings: List<Finding> = [],
  waiting: List<Waiting> = [],
  learned: Int = 0,
  // In the order that she missed them. Every other waiting pair is older.
  new_misses: List<Pair> = [],
  pairs_in_break: Int = 0,
  has_break_had_older: Bool = false,
  day: Int = 1,
  // Positions in `places`: the story's, and the one that she has pressed since it began.
  place: Int = 0,
  pressed: Int? = none,
}

pub fn Markbook.add_answer(edit self, choice: Str, mark: Mark) {
  @meaning.push(mark != :miss)
  if is_a_or_an(choice) and mark != :miss { @sound.push(mark == :right) }
}

fn score(tries: [Bool]) -> Text {
  if tries.is_empty() { "No answers yet" } else { "{tries.count(it => it)} of {tries.size} right" }
}

pub fn Markbook.scores(self) -> List<Text> { [score(@meaning), score(@sound)] }

pub fn Markbook.causes(self) -> List<Text> {
  Finding.all.map(finding => "{@findings.count(found => found == finding)}")
}

fn Markbook.gaps_answered(self) -> Int { @meaning.size }

fn Markbook.put_off(edit self, pair: Pair, gaps: Int, passes: Int) {
  @waiting.retain(entry => not entry.pair.is_same_as(pair))
  @waiting.push(Waiting { pair, due: @gaps_answered() + gaps, passes })
  @waiting.sort_by(entry => entry.due)
}

pub fn Markbook.add_miss(edit self, pair: Pair) { @put_off(pair, 4, 0) }

pub fn Markbook.add_miss_in_story(edit self, pair: Pair) {
  @add_miss(pair)
  @new_misses.retain(other => not other.is_same_as(pair))
  @new_misses.push(pair)
}

pub fn Markbook.add_pass(edit self, pair: Pair) {
  if @waiting.any(entry => entry.pair.is_same_as(pair) and entry.passes == 0) {
    @put_off(pair, 15, 1)
  } else {
    @waiting.retain(entry => not entry.pair.is_same_as(pair))
    @learned += 1
  }
}

// The pairs that are due, from the one that has been due longest.
pub fn Markbook.due(self) -> List<Pair> {
  @waiting.filter(entry => entry.due <= @gaps_answered()).map(entry => entry.pair)
}

// What the break has next. With none, a story begins.
pub fn Markbook.bring_back(edit self) -> Pair? {
  due = @due()
  if @new_misses.find_where(pair => due.has(pair)) is some(position) {
    @pairs_in_break += 1
    return @new_misses.remove(position)
  }

  if due.first() is some(pair) and (@pairs_in_break < 3 or not @has_break_had_older) {
    @pairs_in_break += 1
    @has_break_had_older = true
    return pair
  }

  none
}

// A break lasts until she answers something in a story.
pub fn Markbook.end_break(edit self) {
  @pairs_in_break = 0
  @has_break_had_older = false
}

pub fn Markbook.begin_story(edit self) {
  if @pressed.take() is some(place) {
    @place = place
  } else if places[@place] == "Evening" {
    @day += 1
    @place = 0
  } else {
    @place += 1
  }
}

pub fn Markbook.child(self) -> Str { ["Olia", "Taras", "Marta", "Danylo"][(@day - 1) % 4] }
