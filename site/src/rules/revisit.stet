// A contrast that has come back. She fills the same gap twice, once after each opening.
import json { Json }
import ./contrast { Contrast }
import ./grammar { Puzzle }
import ./marking { correction, verdict }
import ./phase { Phase }
import ./story { Article }

// The order varies, so that she can't pass by remembering which answer came first.
pub data Revisit { contrast: Contrast, starts_retold: Bool, first_answer: Article? = none }
pub Revisit is Json

pub fn Revisit.is_on_second_side(self) -> Bool { @first_answer is not none }

pub fn Revisit.side(self, is_second: Bool) -> read Puzzle {
  if @starts_retold == is_second { @contrast.told } else { @contrast.retold }
}

pub fn Revisit.puzzle(self) -> read Puzzle { @side(@is_on_second_side()) }

// The contrast, with the side that she's on as `told`.
pub fn Revisit.from_here(self) -> Contrast {
  claim result.told == @puzzle() and result.retold == @side(not @is_on_second_side())

  if @starts_retold == @is_on_second_side() { @contrast } else { @contrast.reversed() }
}

// What's written in the first side's gap. Her own answer stays, unless it would hide the contrast
// after a miss on the second side. Then the other natural article takes its place.
pub fn Revisit.first_written(self, phase: Phase) -> Article? {
  // Once a miss is explained, the two sides never show the same article.
  claim if @is_on_second_side()
      and phase is :explained(choice, _)
      and verdict(@puzzle(), choice) == :miss {
    result is not none and result != phase.written(@puzzle())
  }

  claim if @is_on_second_side() and result != @first_answer {
    phase is :explained(_, _)
      and phase.written(@puzzle()) == @first_answer
      and result is some(article)
      and @side(false).accepts(article)
  }

  own = @first_answer else return phase.written(@puzzle())
  if phase is :explained(choice, _) and own == correction(@puzzle(), choice) {
    correction(@side(false), choice)
  } else {
    own
  }
}
