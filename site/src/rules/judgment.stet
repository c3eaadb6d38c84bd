// What the analyst puts in place of raw chain ladder.
import json { Json }
import ./history { Cell }

// One row's judgment. `left_out` names each ratio by its later total, and only a class has any.
pub data Judgment is Json { left_out: List<Cell> = [] }

pub fn Judgment.is_empty(self) -> Bool { self == Judgment {} }

pub fn Judgment.set_left_out(edit self, cell: Cell, is_left_out: Bool) {
  claim every other: Cell {
    @left_out.has(other) == if other == cell { is_left_out } else { old @left_out.has(other) }
  }

  @left_out.retain(other => other != cell)
  if is_left_out { @left_out.push(cell) }
}

// All that a trial of `year` may know of it.
pub fn Judgment.before(self, year: Int) -> Judgment {
  Judgment { left_out: @left_out.filter(cell => cell.paid_in() < year) }
}
