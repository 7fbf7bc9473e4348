// The record that a teacher would keep by watching the screen, and following the README's rules.
import ./reader { Finding, Mark, is_a_or_an }

pub data Markbook {
  // Whether she was right, each time that the skill was tried.
  meaning: List<Bool> = [],
  sound: List<Bool> = [],
  findings: List<Finding> = [],
}

pub fn Markbook.add_answer(edit self, choice: Str, mark: Mark) {
  @meaning.push(mark != :miss)
  if is_a_or_an(choice) and mark != :miss { @sound.push(mark == :right) }
}

fn score(tries: [Bool]) -> Text {
  if tries.is_empty() { "No answers yet" } else { "{tries.count(it => it)} of {tries.size} right" }
}

pub fn Markbook.scores(self) -> List<Text> { [score(@meaning), score(@sound)] }

pub fn Markbook.causes(self) -> List<Text> {
  Finding.all.map(finding => "{@findings.count(found => found == finding)}")
}
