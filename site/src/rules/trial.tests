import ./helpers { cell, class, judged, pool }
import ./judgment { Judgment }

fn book(latest: Int) -> Node {
  pool(0, "Book", [
    class(1, "Vans", 2023, [[100, 150, 165, latest], [100, 150, latest], [200, latest], [latest]]),
    class(2, "Taxis", 2023, [[50, 150, 195, 200], [50, 150, 190], [40, none], [60]]),
  ])
}

fn guess(year: Int, age: Int, predicted: Int, actual: Int) -> Guess {
  Guess { cell: cell(year, age), predicted: predicted * 100, actual: actual * 100 }
}

test "a trial predicts each year but the oldest and the newest, alone or with the pool" {
  trial = Trial(book(280), 2026)
  vans = book(280).classes()[0].history
  expect trial.guesses(1, vans) == [guess(2024, 3, 15, 130), guess(2025, 2, 100, 80)]
  expect trial.guesses(0, vans) == [guess(2024, 3, 30, 130), guess(2025, 2, 200, 80)]
}

test "a missing payment isn't scored" {
  taxis = book(280).classes()[1].history
  expect Trial(book(280), 2026).guesses(2, taxis) == [guess(2024, 3, 45, 40)]
}

test "predictions stay as they are when the hidden payments change" (latest: u32) {
  root = book(latest)
  vans = root.classes()[0].history
  expect Trial(root, 2026).guesses(0, vans).map(it => it.predicted) == [30_00, 200_00]
}

test "a trial of an earlier year hides the later ones too" {
  vans = book(9999).classes()[0].history
  expect Trial(book(9999), 2025).guesses(0, vans) == [guess(2024, 2, 100, 50)]
}

fn predicted_with_switch(first_year: Int, rows: List<List<Int?>>) -> List<Int> {
  vans = judged(class(1, "Vans", first_year, rows), Judgment { leaves_out_extremes: true })
  Trial(vans, 2026).guesses(1, vans.history()).map(it => it.predicted)
}

test "a switch picks among the ratios that a trial doesn't hide" (latest: u16) {
  three: List<List<Int?>> = [[100, 200], [100, 300], [100, 700]]
  expect predicted_with_switch(2021, three + [[100, 150], [100, Int(latest)]]) == [150_00]

  // The hidden ratio doesn't make a fourth.
  expect predicted_with_switch(2022, three + [[100, Int(latest)]]) == [300_00]
}
