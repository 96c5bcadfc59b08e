// Gives a bad line its number in the whole input, though a batch knows only its own lines.
must only panic explicitly

import ./ball { Problem }
import ./batch { Batch }
import ./counting { plus }

// `number` counts from 1.
pub data BadLine { number: Int, problem: Problem }

// How many lines came before the batch that's being played.
pub type Numbering { earlier_lines: Size = 0 }

pub fn Numbering.new() -> Numbering { Numbering {} }

// Blames the line of the throw at this index, or the one that ended the batch if there's none.
pub fn Numbering.blame(self, lines: Batch, index: Size, take problem: Problem) -> BadLine {
  BadLine { number: @earlier_lines + lines.lines_before(index) + 1, problem }
}

pub fn Numbering.move_past(edit self, lines: Batch) {
  @earlier_lines = plus(@earlier_lines, lines.newlines)
}
