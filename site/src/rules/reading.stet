// A story that's being read, one gap at a time.
import json { Json }
import ./cast { Cast }
import ./composer { Beat, Focus, compose, is_fit_to_tell }
import ./grammar { Puzzle }
import ./marking { Verdict, correction, verdict }
import ./places { Place }
import ./story { Article }

// `puzzle` is all that's on the page. `verdicts` has one for each gap that's behind it.
pub type Reading {
  pub readonly place: Place,
  pub readonly cast: Cast,
  pub readonly puzzle: Puzzle,
  pub readonly to_come: List<Beat>,
  pub readonly verdicts: List<Verdict> = [],
}
  claim is_fit_to_tell(@puzzle.opening, [Beat { gap: @puzzle.gap }] + @to_come)

pub Reading is Json

pub fn Reading.new(place: Place, cast: Cast, focus: Focus, seed: Int) -> Reading {
  Reading.from_beats(place, cast, compose(place, cast, focus, seed))
}

pub fn Reading.from_beats(place: Place, cast: Cast, take beats: List<Beat>) -> Reading {
  proved require is_fit_to_tell([], beats)

  first = beats.remove(0)
  Reading { place, cast, puzzle: Puzzle { opening: first.lines, gap: first.gap }, to_come: beats }
}

// The verdicts so far, including the one on this answer to the current gap.
pub fn Reading.verdicts_with(self, choice: Article) -> List<Verdict> {
  @verdicts + [verdict(@puzzle, choice)]
}

// The story so far as running text, with this answer in the current gap, corrected if need be.
pub fn Reading.text_with(self, choice: Article) -> Text {
  lines = @puzzle.opening + [@puzzle.gap.filled(correction(@puzzle, choice))]
  lines.map(line => line.text()).join(" ")
}

// Writes her answer in the gap, corrected if need be, and shows the story up to the next one.
pub fn Reading.move_on(edit self, choice: Article) {
  require not @to_come.is_empty()
  spec before = old @puzzle
  claim @puzzle.opening
    == before.opening + [before.gap.filled(correction(before, choice))] + old @to_come[0].lines

  beat = @to_come.remove(0)
  filled = @puzzle.gap.filled(correction(@puzzle, choice))
  @verdicts.push(verdict(@puzzle, choice))
  @puzzle = Puzzle { opening: @puzzle.opening + [filled] + beat.lines, gap: beat.gap }
}
