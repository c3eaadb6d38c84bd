import ./branch { miss_of, unpaid_of }
import ./helpers { studied }

// The expected figures were worked out separately, in Python and without rounding.
test "the example agrees with another program, to within a few hundredths" {
  study = studied(example_book.top())
  (plan, unpaid, miss) = each(
    (branch.Plan.separate, 40970_78, 2347_42),
    (branch.Plan.pooled, 38451_44, 9418_30),
    (branch.Plan.suggested, 41059_69, 2017_12),
  )
  expect (unpaid_of(study.estimate(plan)).amount - unpaid).abs() <= 10
  expect (miss_of(study.estimate(plan)) - miss).abs() <= 10
}

test "an example whose classes have all been deleted isn't the example any more" {
  var book = copy example_book
  for class in example_classes[1..] { book.remove(class.id) }
  expect leftovers_in(book) == Leftovers { invented: ["Private cars"], is_only_example: true }
  book.remove(example_classes[0].id)
  expect leftovers_in(book) == Leftovers { invented: [], is_only_example: false }
}
