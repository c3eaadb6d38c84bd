import ./branch { hidden_paid, miss_of, unpaid_of }
import ./helpers { class, pool, studied }
import ./outline { Choice }

// Vans doubled in their second year and Taxis tripled, and then both grew by two and a half times.
// So they're better predicted together. Boats grow sixfold every time, and are better left alone.
fn book(top: Choice = :suggested, motor: Choice = :suggested) -> Study {
  vans = class(2, "Vans", 2024, [[100, 200, 220], [100, 250], [200]])
  taxis = class(3, "Taxis", 2024, [[100, 300, 360], [100, 250], [400]])
  boats = class(4, "Boats", 2024, [[50, 300, 450], [50, 300], [100]])
  root = pool(0, "Book", [pool(1, "Motor", [vans, taxis], choice: motor), boats], choice: top)
  studied(root)
}

fn bases(lines: [Line]) -> List<Int> { lines.map(line => Int(line.basis)) }

test "each plan's estimate is the one worked out by hand" {
  // Vans 25 + 295, Taxis 50 + 920, Boats 150 + 800.
  expect unpaid_of(book().estimate(:separate)).amount == 2240_00

  // Motor grows by 2.5 and then 1.16, which gives 80 + 1140.
  expect unpaid_of(book().estimate(:suggested)).amount == 2170_00

  // The book grows by 3.2 and then 1.2875, which gives 230 + 2184. Each class is rounded by itself,
  // and here two half cents round up.
  expect unpaid_of(book().estimate(:pooled)).amount == 2414_01
}

test "misses don't cancel out between classes" {
  expect hidden_paid(book().estimate(:separate)) == 550_00
  expect miss_of(book().estimate(:separate)) == 100_00
  expect miss_of(book().estimate(:suggested)) == 0
  expect miss_of(book().estimate(:pooled)) == 280_00
}

test "the suggestion pools one branch and leaves another alone" {
  expect bases(book().estimate(:suggested)) == [1, 1, 4]
  expect bases(book().estimate(:chosen)) == [1, 1, 4]
}

test "the analyst's choice wins, and the highest pool that's chosen takes in all below it" {
  expect bases(book(motor: :split).estimate(:chosen)) == [2, 3, 4]
  expect bases(book(top: :pool, motor: :pool).estimate(:chosen)) == [0, 0, 0]
  expect bases(book(top: :pool, motor: :split).estimate(:chosen)) == [0, 0, 0]
  expect bases(book(top: :pool, motor: :split).estimate(:suggested)) == [1, 1, 4]
}

test "with nothing to test, nothing is pooled" {
  root = pool(0, "Book", [class(1, "A", 2025, [[1, 2], [1]]), class(2, "B", 2025, [[1, 5], [1]])])
  expect study_of(root, 3).map(study => bases(study.estimate(:suggested))) == some([1, 2])
  expect study_of(pool(0, "Book", [pool(1, "Empty", [])]), 1) is none
}
