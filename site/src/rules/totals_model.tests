// Compares the warning about totals with a slow, plain version, on generated pastes.
import ./book { Book, root_id }
import ./helpers { cell }
import ./history { Cents, History }
import ./intake { Arrival }
import ./placement { add_arrivals }
import ./preview { outcome_of }

table Home | path: Str {
  top      | ""
  motor    | "Motor"
  hire     | "Motor Hire"
  marine   | "Marine"
}

type Figure = Int where 0 <= it <= 3
type Place = Int where 0 <= it <= 4

// A row of a spreadsheet. It's saved before the paste, or is in it, or both.
data Row { home: Home, figures: [Figure; 5], gap: Place?, when: When }
type When = saved | pasted | replaced
type Rows = List<Row> where 2 <= it.size <= 5

data Plain { name: Text, home: Home, figures: List<Int?> }

fn is_under(class: Plain, pool: Home) -> Bool { class.home.path.starts_with(pool.path) }

fn arrival_of(class: Plain) -> Arrival {
  var history = History {}
  for at, figure in class.figures {
    if figure is some(total) { history.totals[cell(2020 + at, 1)] = Cents(total) }
  }

  Arrival { pools: class.home.path.words().map(it => "{it}"), name: class.name, history }
}

fn equals_others(class: Plain, classes: [Plain], pool: Home) -> Bool {
  others = classes.filter(it => it.name != class.name and is_under(it, pool))
  shared = [0, 1, 2, 3, 4].filter(
    at => class.figures[at] is not none and others.all(it => it.figures[at] is not none)
  )
  others.size >= 2
    and shared.all(at => class.figures[at] == others.filter_map(it => it.figures[at]).sum())
    and shared.count(at => class.figures[at] != 0) >= 3
}

// The total is added up as a spreadsheet would, which takes a blank for zero.
test "a pasted class is called a total just when it equals some pool's other classes" (
  rows: Rows,
  total_of: Home,
  total_in: Home,
  total_gap: Place?,
  slip: Place?,
  is_total_first: Bool,
) {
  var book = Book(), classes = List<Plain>(), pasted = List<Plain>()
  for number, row in rows {
    figures = List.filled_by(5, at => if row.gap == at { none } else { some(Int(row.figures[at])) })
    class = Plain { name: "Class {number}", home: row.home, figures }
    classes.push(class)
    if row.when != :saved { pasted.push(class) }
    if row.when == :pasted { continue }
    before = if row.when == :saved { class } else { Plain { ..class, figures: [9, 9, 9] } }
    _ = add_arrivals(edit book, [arrival_of(before)], root_id)
  }

  parts = classes.filter(it => is_under(it, total_of))
  figures = List.filled_by(5, at => {
    sum = parts.filter_map(it => it.figures[at]).sum()
    if total_gap == at { none } else if slip == at { some(sum + 1) } else { some(sum) }
  })

  total = Plain { name: "Total", home: total_in, figures }
  classes.push(total)
  pasted.insert(if is_total_first { 0 } else { pasted.size }, total)

  for at, landing in outcome_of(pasted.map(arrival_of), book, root_id, 2027).landings {
    matching = Home.all.filter(pool => equals_others(pasted[at], classes, pool))
    warnings = landing.warnings.filter(it => it is :total_of(_))
    expect warnings.size == min(matching.size, 1)
    for warning in warnings {
      expect matching.any(
        pool => warning == :total_of(pool.path.words().list().last() else "Whole book")
      )
    }
  }
}
