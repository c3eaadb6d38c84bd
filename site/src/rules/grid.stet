// A history laid out as a triangle, and filled in to a rectangle where there's growth to do it by.
import ./growth { Pattern }
import ./history { Cell, History, Year, sum_of }
import ./projection { Frame, grown }

// A `missing` figure should have been known by now. A `future` one couldn't be projected.
pub type Entry = known(Int) | missing | projected(Int) | future

pub data GridRow { year: Year, entries: List<(Cell, Entry)> }

// The sum of the histories. Each is projected from its own latest total, as in the estimates.
pub fn grid_of(histories: [History], frame: Frame, pattern: Pattern) -> List<GridRow> {
  sum = sum_of(histories)
  latest = histories.map(history => history.latest())
  frame.years().map(year => {
    entries = List.filled_by(frame.final_age, column => {
      cell = Cell { year, age: column + 1 }
      if sum.at(cell) is some(total) { return (cell, Entry.known(total)) }
      if cell.paid_in() <= frame.latest_payments { return (cell, Entry.missing) }
      totals = latest.filter_map(by_year => {
        (age, total) = try by_year.get(year)
        grown(total, age, cell.age, pattern)
      })

      (
        cell,
        if totals.size == histories.size { Entry.projected(totals.sum()) } else { Entry.future },
      )
    })

    GridRow { year, entries }
  })
}
