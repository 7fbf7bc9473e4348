// The record that a teacher would keep by watching the screen, and following the README's rules.
import ./reader { Finding, Mark, is_a_or_an }

// A sentence with its gap still empty, and the lines of its two openings.
pub data Pair { sentence: Text, told: List<Text>, retold: List<Text> }

// It makes no difference which side she missed.
fn Pair.is_same_as(self, other: Pair) -> Bool {
  @sentence == other.sentence and [@told, @retold].sorted() == [other.told, other.retold].sorted()
}

pub data Waiting { pair: Pair, due: Int, passes: Int }

pub data Markbook {
  // Whether she was right, each time that the skill was tried.
  meaning: List<Bool> = [],
  sound: List<Bool> = [],
  findings: List<Finding> = [],
  waiting: List<Waiting> = [],
  learned: Int = 0,
}

pub fn Markbook.add_answer(edit self, choice: Str, mark: Mark) {
  @meaning.push(mark != :miss)
  if is_a_or_an(choice) and mark != :miss { @sound.push(mark == :right) }
}

fn score(tries: [Bool]) -> Text {
  if tries.is_empty() { "No answers yet" } else { "{tries.count(it => it)} of {tries.size} right" }
}

pub fn Markbook.scores(self) -> List<Text> { [score(@meaning), score(@sound)] }

pub fn Markbook.causes(self) -> List<Text> {
  Finding.all.map(finding => "{@findings.count(found => found == finding)}")
}

fn Markbook.gaps_answered(self) -> Int { @meaning.size }

fn Markbook.put_off(edit self, pair: Pair, gaps: Int, passes: Int) {
  @waiting.retain(entry => not entry.pair.is_same_as(pair))
  @waiting.push(Waiting { pair, due: @gaps_answered() + gaps, passes })
  @waiting.sort_by(entry => entry.due)
}

pub fn Markbook.add_miss(edit self, pair: Pair) { @put_off(pair, 4, 0) }

pub fn Markbook.add_pass(edit self, pair: Pair) {
  if @waiting.any(entry => entry.pair.is_same_as(pair) and entry.passes == 0) {
    @put_off(pair, 15, 1)
  } else {
    @waiting.retain(entry => not entry.pair.is_same_as(pair))
    @learned += 1
  }
}

// The pair that has been due longest, if any is.
pub fn Markbook.next_due(self) -> Pair? {
  first = try @waiting.first()
  if first.due <= @gaps_answered() { first.pair } else { none }
}
