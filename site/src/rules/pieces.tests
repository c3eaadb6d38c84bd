import ./helpers { class, judged, pool, studied }
import ./judgment { Judgment, Tail }

// Vans has chosen its step to `age`. Boats, estimated apart, is there to measure what Vans can't.
fn is_unused(age: Int, vans: List<List<Int?>>, boats: List<List<Int?>>, has_tail: Bool) -> Bool {
  var judgment = Judgment {}
  judgment.set_factor(Age(age), 2_0000)
  if has_tail { judgment.tail = Tail { factor: 1_1000, age: 3 } }
  classes: List<Node> = [
    judged(class(1, "Vans", 2024, vans), judgment),
    class(2, "Boats", 2024, boats),
  ]
  study = studied(pool(0, "Book", classes, choice: :split))
  pieces_of(study)[0].is_unused
}

const whole: List<List<Int?>> = [[10, 20, 30], [10, 20], [10]]

test "a factor is unused if no year needs its step" {
  expect not is_unused(2, whole, whole, false)
  expect is_unused(2, [[10, 20, 30], [10, 20]], whole, false)
  expect is_unused(4, whole, whole, true)
}

test "a factor is unused if the years that need it can't be estimated anyway" {
  expect is_unused(2, [[10, 20], [10, 20], [10]], [[none, none, 30], [], [10]], false)
  expect is_unused(2, [[10]], [[10, 20], [10, 20], [10]], true)
}

test "a factor that grows only zeros is unused, unless nothing else would estimate them" {
  expect is_unused(2, [[10, 20, 30], [10, 20], [0]], whole, false)
  expect not is_unused(2, [[], [], [0]], [[none, 20, 30]], false)
}

test "a factor for a step that's past is used while its year has more to pay" {
  expect not is_unused(2, [[], [10]], whole, false)
  expect is_unused(2, [[10]], whole, false)
  expect not is_unused(2, [[10]], whole, true)
}
