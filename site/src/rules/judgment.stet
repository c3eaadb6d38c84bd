// What the analyst puts in place of raw chain ladder.
import json { Json }
import ./factor { Factor }
import ./history { Age, Cell }

// A factor for all growth after the book's oldest age, which was `age` when it was typed.
pub data Tail is Json { factor: Factor, age: Age }

// One row's judgment.
// - `left_out` names each ratio by its later total. Only a class has any.
// - `leaves_out_extremes` is a class's switch, "Leave out highest and lowest".
// - `factors` keeps each chosen factor under the age that its step leads to.
pub data Judgment is Json {
  left_out: List<Cell> = [],
  leaves_out_extremes: Bool = false,
  factors: Map<Age, Factor> = Map(),
  tail: Tail? = none,
}

pub fn Judgment.is_empty(self) -> Bool { self == Judgment {} }

pub fn Judgment.set_left_out(edit self, cell: Cell, is_left_out: Bool) {
  claim every other: Cell {
    @left_out.has(other) == if other == cell { is_left_out } else { old @left_out.has(other) }
  }

  @left_out.retain(other => other != cell)
  if is_left_out { @left_out.push(cell) }
}

pub fn Judgment.set_factor(edit self, age: Age, factor: Factor?) {
  claim every other: Age {
    @factors.get(other) == if other == age { factor } else { old @factors.get(other) }
  }

  if factor is some(chosen) { @factors[age] = chosen } else { @factors.swap_remove(age) }
}

// All that a trial of `year` may use. Factors and tails were chosen with the hidden payments in
// view. The switch stays, and picks among the ratios that aren't hidden.
pub fn Judgment.before(self, year: Int) -> Judgment {
  left_out = @left_out.filter(cell => cell.paid_in() < year)
  Judgment { left_out, leaves_out_extremes: @leaves_out_extremes }
}
