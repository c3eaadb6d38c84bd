// A history laid out as a triangle, and filled in to a rectangle where there's growth to do it by.
import ./factor { one }
import ./growth { Pattern }
import ./history { Age, Cell, Cents, History, Year, all_know, sum_of, total_at }
import ./outline { Node, classes_in, total_of }
import ./projection { Frame, grown, grown_total, in_the_end }
import ./study { Method }

// A `missing` figure should have been known by now. A `future` one couldn't be projected.
pub type Entry = known(Int) | missing | projected(Int) | future

pub data GridRow { year: Year, entries: List<(Cell, Entry)> }

type Latest = Map<Year, (Age, Cents)>

// The triangle of a class or a pool, projected by its own growth.
pub fn triangle_of(node: Node, method: Method) -> List<GridRow> {
  // The figures that it shows as known are just those of the node's history.
  claim every row in result {
    every (cell, entry) in row.entries {
      total_of(node, cell) == if entry is :known(total) { some(total) } else { none }
    }
  }

  claim is_laid_out(result, method.frame)
  claim method.patterns.get(node.id()) is some(pattern) and every row in result {
    histories = classes_in(node).map(class => class.history)
    every (cell, entry) in row.entries {
      is_entry_at(entry, cell, histories, method.frame, pattern)
    }
  }

  grid_of(node.classes().map(class => class.history), method.frame, method.patterns[node.id()])
}

// What each year of that triangle comes to once each class's own tail is added. It's empty if none
// of them has one.
pub fn totals_with_tails(node: Node, method: Method) -> List<Int?> {
  classes = node.classes().map(it => (it.history.latest(), method.patterns[it.id].tail()))
  if classes.all(((_, tail)) => tail == one) { return [] }
  method.frame.years().map(year => {
    var sum = 0
    for (latest, tail) in classes {
      (age, total) = try latest.get(year)
      sum += try in_the_end(
        Cell { year, age },
        total,
        method.patterns[node.id()],
        tail,
        method.frame,
      )
    }

    sum
  })
}

// The sum of the histories. Each is projected from its own latest total, as in the estimates.
pub fn grid_of(histories: [History], frame: Frame, pattern: Pattern) -> List<GridRow> {
  claim is_laid_out(result, frame)
  claim every row in result {
    every (cell, entry) in row.entries { is_entry_at(entry, cell, histories, frame, pattern) }
  }

  sum = sum_of(histories)
  latest = histories.map(history => history.latest())
  frame.years().map(year => {
    entries = List.filled_by(frame.final_age, column => {
      cell = Cell { year, age: column + 1 }
      if sum.at(cell) is some(total) { return (cell, Entry.known(total)) }
      if cell.paid_in() <= frame.latest_payments { return (cell, Entry.missing) }
      (cell, projected_sum(latest, cell, pattern).map(total => Entry.projected(total)) else :future)
    })

    GridRow { year, entries }
  })
}

// `latest` has each class's latest totals. With no classes there's nothing to grow, not even a
// zero.
fn projected_sum(latest: [Latest], cell: Cell, pattern: Pattern) -> Int? {
  claim result == projection_of(latest, cell, pattern)

  if latest.is_empty() { return none }
  var sum = 0
  for by_year in latest {
    (age, total) = try by_year.get(cell.year)
    sum += try grown(total, age, cell.age, pattern)
  }

  sum
}

// There's a row for each of the frame's years, and a column for each age.
pub spec fn is_laid_out(rows: [GridRow], frame: Frame) -> Bool {
  rows.size == max(frame.last_year() - frame.first_year + 1, 0) and every at, row in rows {
    row.year == frame.first_year + at
      and row.entries.size == frame.final_age
      and every column, (cell, _) in row.entries {
        cell.year == row.year and cell.age == column + 1
      }
  }
}

// A gap is never filled in, and nothing is projected unless every class has a total to grow.
spec fn is_entry_at(
  entry: Entry,
  cell: Cell,
  histories: [History],
  frame: Frame,
  pattern: Pattern,
) -> Bool {
  if all_know(histories, cell) {
    return entry is :known(total) and total == total_at(histories, cell)
  }

  if cell.paid_in() <= frame.latest_payments { return entry is :missing }
  projection = projection_of(histories.map(history => history.latest()), cell, pattern)
  if projection is some(sum) {
    entry is :projected(total) and total == sum
  } else {
    entry is :future
  }
}

spec fn projection_of(latest: [Latest], cell: Cell, pattern: Pattern) -> Int? {
  can_grow = latest.size > 0
    and every by_year in latest { share_of(by_year, cell, pattern) is not none }
  if can_grow {
    latest.sum(by_year => share_of(by_year, cell, pattern) else 0)
  } else {
    none
  }
}

spec fn share_of(by_year: Latest, cell: Cell, pattern: Pattern) -> Int? {
  (age, total) = by_year.get(cell.year) else return none
  grown_total(total, age, cell.age, pattern)
}
