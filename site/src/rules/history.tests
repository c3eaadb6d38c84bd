import ./helpers { cell, triangle }

test "histories are added cell by cell" {
  vans = triangle(2024, [[100, 150, 165], [120, 190], [130]])
  taxis = triangle(2024, [[10, 30, 31], [0, 25], [7]])
  expect sum_of([vans, taxis]) == triangle(2024, [[110, 180, 196], [120, 215], [137]])
  expect sum_of([]) == History {}
}

test "a figure that one class lacks is missing from the sum, while a zero counts" {
  vans = triangle(2024, [[100, 150, 165], [120, 190], [130]])
  taxis = triangle(2025, [[none, 25], [0]])
  expect sum_of([vans, taxis]) == triangle(2025, [[none, 215], [130]])
  expect sum_of([taxis, vans]) == triangle(2025, [[none, 215], [130]])
}

test "hiding a year takes off the last diagonal" {
  vans = triangle(2024, [[100, 150, 165], [120, 190], [130]])
  expect vans.before(2026) == triangle(2024, [[100, 150], [120]])
  expect vans.before(2024) == History {}
}

test "a year's payments need the totals on both sides of it" {
  vans = triangle(2023, [[100, 90, none, 170]])
  expect vans.paid_during(cell(2023, 1)) == 100_00
  expect vans.paid_during(cell(2023, 2)) == -10_00
  expect vans.paid_during(cell(2023, 3)) is none
  expect vans.paid_during(cell(2023, 4)) is none
}

test "a year's latest total is its oldest, whatever is missing before it" {
  latest = triangle(2023, [[100, none, 170], [], [40, 50]]).latest()
  expect latest.size == 2
  expect latest.get(2023) == (3, 170_00) and latest.get(2025) == (2, 50_00)
}
