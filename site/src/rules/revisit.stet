// A contrast that has come back. She fills the same gap twice, once after each opening.
import json { Json }
import ./contrast { Contrast }
import ./grammar { Puzzle }
import ./marking { verdict }
import ./phase { Phase }
import ./story { Article }

// The order varies, so that she can't pass by remembering which answer came first.
pub data Revisit { contrast: Contrast, starts_retold: Bool, first_answer: Article? = none }
pub Revisit is Json

pub fn Revisit.is_second_half(self) -> Bool { @first_answer is not none }

pub fn Revisit.half(self, is_second: Bool) -> read Puzzle {
  if @starts_retold == is_second { @contrast.told } else { @contrast.retold }
}

pub fn Revisit.puzzle(self) -> read Puzzle { @half(@is_second_half()) }

// The contrast, with the half that she's on as its first side.
pub fn Revisit.from_here(self) -> Contrast {
  claim result.told == @puzzle() and result.retold == @half(not @is_second_half())

  if @starts_retold == @is_second_half() { @contrast } else { @contrast.reversed() }
}

// What's written in the first half's gap.
pub fn Revisit.first_written(self, phase: Phase) -> Article? {
  // Once a miss is explained, the two halves never show the same article.
  claim if @is_second_half()
      and phase is :explained(choice, _)
      and verdict(@puzzle(), choice) == :miss {
    result is not none and result != phase.written(@puzzle())
  }

  if @is_second_half() { @first_answer } else { phase.written(@puzzle()) }
}
