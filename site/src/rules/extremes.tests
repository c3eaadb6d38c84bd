import ./helpers { cell, triangle }
import ./history { History, max_total }
import ./judgment { Judgment }

fn switched_on(history: History, left_out: List<Cell> = []) -> Class {
  Class { id: 1, name: "Vans", history, judgment: Judgment { left_out, leaves_out_extremes: true } }
}

// The years of a step's highest and lowest picks, in that order.
fn years_picked(class: Class, age: Int = 2) -> List<Int> {
  picks = picks_of(class)
  Extreme.all.flat_map(extreme => {
    picks.keys().filter(it => it.age == age and picks[it] == extreme).map(it => Int(it.year))
  })
}

// The rows are from 2021 on.
fn picked_among(rows: List<List<Int?>>) -> List<Int> {
  years_picked(switched_on(triangle(2021, rows)))
}

const four: List<List<Int?>> = [[10, 20, 21], [10, 50, 60], [40, 60, 90], [10, 30]]

test "a step's highest and lowest are picked by their values, if it has four ratios" {
  class = switched_on(triangle(2021, four))
  expect years_picked(class) == [2022, 2023] and years_picked(class, age: 3) == []
  expect picks_of(Class { ..class, judgment: Judgment {} }).is_empty()
  expect picked_among([]) == []
}

test "each step has picks of its own" {
  class = switched_on(triangle(2021, [[10, 20, 21], [10, 50, 60], [40, 60, 90], [10, 30, 39]]))
  expect years_picked(class) == [2022, 2023] and years_picked(class, age: 3) == [2023, 2021]
}

test "a tie goes to the oldest year, in whatever order the figures came" {
  expect picked_among([[10, 25], [20, 60], [40, 80], [10, 30], [10, 20]]) == [2022, 2023]
  level = triangle(2021, [[10, 20], [20, 40], [30, 60], [40, 80]])
  backward = History {
    totals: Map.of(level.totals.keys().reversed(), it => (it, level.totals[it])),
  }

  expect years_picked(switched_on(each(level, backward))) == [2021, 2022]
}

test "a ratio from zero isn't ranked, but one to zero is" {
  expect picked_among([[0, 50], [0, 0], [10, 20], [10, 30], [10, 40]]) == []
  expect picked_among([[0, 50], [10, 0], [10, 20], [10, 30], [10, 40]]) == [2025, 2022]
}

test "a ratio that's left out by hand isn't ranked" {
  history = triangle(2021, four + [[10, 25]])
  expect years_picked(switched_on(history, left_out: [cell(2022, 2)])) == [2024, 2023]
  expect years_picked(switched_on(history, left_out: [cell(2022, 2), cell(2025, 2)])) == []
}

test "ratios near a trillion are ranked exactly, though a float can't tell them apart" {
  var history = History {}
  for at, less in [2, 1, 4, 3] {
    history.totals[cell(2021 + at, 1)] = max_total - less
    history.totals[cell(2021 + at, 2)] = max_total - less + 1
  }

  expect Set.of(history.ratios().map(it => "{F64(it.to) / F64(it.from)}")).size == 1
  expect years_picked(switched_on(history)) == [2023, 2022]
}
