import ./growth { patterns_of }
import ./helpers { cell, class, triangle }
import ./outline { Node }

fn unpaid_alone(node: Node, tail: Factor = one) -> List<Int?> {
  frame = frame_of([node.history()]) else panic("each test has figures")
  unpaid_by_year(node.history(), patterns_of(node)[node.id()], frame, tail)
}

test "each year is grown from its latest total to the final age" {
  vans = class(1, "Vans", 2024, [[100, 150, 165], [300, 350], [200]])
  expect unpaid_alone(vans) == [0, 35_00, 75_00]
}

// This is the RAA triangle from Mack's 1994 paper, whose published reserve is 52,135.
test "it agrees with a published answer" {
  raa = class(1, "RAA", 1981, [
    [5012, 8269, 10907, 11805, 13539, 16181, 18009, 18608, 18662, 18834],
    [106, 4285, 5396, 10666, 13782, 15599, 15496, 16169, 16704],
    [3410, 8992, 13873, 16141, 18735, 22214, 22863, 23466],
    [5655, 11555, 15766, 21266, 23425, 26083, 27067],
    [1092, 9565, 15836, 22169, 25955, 26180],
    [1513, 6445, 11702, 12935, 15852],
    [557, 4020, 10946, 12314],
    [1351, 6947, 13112],
    [3133, 5395],
    [2063],
  ])
  expect (total_unpaid(unpaid_alone(raa)).amount + 50) / 100 == 52_135
}

test "a year with no figures is left out, and the total says so" {
  unpaid = unpaid_alone(class(1, "Vans", 2024, [[100, 150], [], [200]]))
  expect unpaid == [0, none, 100_00]
  expect total_unpaid(unpaid) == Unpaid { amount: 100_00, counted: 2, left_out: 1 }
}

test "a year that needs a step which nothing measures is left out" {
  expect unpaid_alone(class(1, "Vans", 2024, [[none, 150, 165], [none, 200], [50]]))
    == [0, 20_00, none]
  expect unpaid_alone(class(1, "Vans", 2025, [[100], [200]])) == [none, none]
}

test "growth that leads to an absurd amount gives no estimate" {
  expect unpaid_alone(class(1, "Vans", 2025, [[1, 900_000_000_000], [900_000_000_000]]))
    == [0, none]
}

// 0.01 grows to 0.015 by now and 0.0225 in the end. Rounding only their difference would give 0.01.
test "an older total is rounded at each of the two ages that it's grown to" {
  node = class(1, "Vans", 2024, [[100, 150, 225]])
  frame = frame_of([node.history()]) else panic("it has figures")
  expect unpaid_from(cell(2025, 1), 1, patterns_of(node)[1], frame, one) == 0
}

test "a missing total may be over a trillion, so long as the estimate is within one" {
  (older, unpaid) = each(
    (600_000_000_000, some(-600_000_000_000_00)),
    (1_000_000_000_000, some(-1_000_000_000_000_00)),
  )
  expect unpaid_alone(class(1, "Vans", 2024, [[1, 2, 1], [older]]))[1] == unpaid
  expect unpaid_alone(class(1, "Vans", 2024, [[1, 3, 1], [older]]))[1] is none
}

test "a year is left out if it needs an unmeasured step, even one that's in the past" {
  expect unpaid_alone(class(1, "Vans", 2023, [[5], [none, 150, 165], [50]]))
    == [none, 0, none, none]
}

test "a tail adds to every year, but one that's past the oldest age is left out" {
  boats = class(1, "Boats", 2023, [[100, 200], [0, 0], [100, 200], [100]])
  expect unpaid_alone(boats, tail: 1_1000) == [none, none, 20_00, 120_00]
  expect unpaid_alone(boats, tail: 5000) == [none, none, -100_00, 0]
  expect unpaid_alone(boats, tail: 1_0000) == [0, 0, 0, 100_00]
}

// 0.01 grows to 0.014, and to 0.028 with its tail. Rounding first would leave 0.01 unpaid.
test "a tail is applied before rounding" {
  node = class(1, "Vans", 2025, [[100, 140]])
  frame = frame_of([node.history()]) else panic("it has figures")
  expect unpaid_from(cell(2026, 1), 1, patterns_of(node)[1], frame, 2_0000) == 2
}

test "a tail that leads to over a trillion gives no estimate" {
  vans = class(1, "Vans", 2025, [[10_000_000_000, 10_000_000_000], [10_000_000_001]])
  expect unpaid_alone(vans, tail: 100_0000) == [990_000_000_000_00, none]
}

test "the frame spans every history" {
  histories = [triangle(2020, [[1, 2, 3]]), triangle(2023, [[1, 2], [1]])]
  expect frame_of(histories) == Frame { first_year: 2020, final_age: 3, latest_payments: 2024 }
  expect frame_of(histories)?.years() == [2020, 2021, 2022, 2023, 2024]
  expect frame_of([]) is none
}

test "the accident years stop at the last that there can be, though payments go on" {
  frame = frame_of([triangle(2198, [[1, 2, 3, 4]])]) else panic("it has figures")
  expect frame.latest_payments == 2201 and frame.years() == [2198, 2199]
}

type Kept = Int where 1 <= it <= 4
type Multiple = Int where 1 <= it <= 5

// Every year grows by the same factors, so what's really still to be paid is known.
test "however many of its latest totals a year lacks, only its later payments are unpaid" (
  factors: [Multiple; 3],
  kept: [Kept; 5],
) {
  var totals: List<Int> = [7]
  for factor in factors { totals.push(totals[totals.size - 1] * factor) }
  known: List<Int> = [4, 4, 3, 2, 1]
  whole = class(1, "Whole", 2022, known.map(count => totals[..count].map(it => some(it))))
  frame = frame_of([whole.history()]) else panic("it has figures")

  rows = List.filled_by(5, at => totals[..min(known[at], kept[at])].map(it => some(it)))
  expect unpaid_by_year(triangle(2022, rows), patterns_of(whole)[1], frame, one)
    == known.map(count => some((totals[3] - totals[count - 1]) * 100))
}
