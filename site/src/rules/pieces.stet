// Each piece of judgment in a book, and whether the final estimate makes any use of it.
import ./extremes { picks_of }
import ./factor { Factor, one }
import ./history { Age, Ratio }
import ./outline { Id, Node }
import ./study { Study }

pub type Piece = ratio(Ratio) | extremes | factor(Age, Factor) | tail(Factor)

// A ratio that's left out by hand is never called unused.
pub data Listed { row: Id, piece: Piece, is_unused: Bool }

// From the top of the outline down.
pub fn pieces_of(study: Study) -> List<Listed> {
  if not study.root.is_judged() { return [] }
  tails = study.root.classes().filter_map(class => study.method.patterns[class.id].taken?.from)
  pieces_under(study.root, factors_used(study), Set.of(tails))
}

fn pieces_under(node: Node, used_factors: Set<(Id, Age)>, taken_tails: Set<Id>) -> List<Listed> {
  (row, judgment) = (node.id(), node.judgment())
  var pieces = List<Listed>()
  if node is :class(class) {
    for ratio in class.left_out_ratios() {
      pieces.push(Listed { row, piece: :ratio(ratio), is_unused: false })
    }

    if judgment.leaves_out_extremes {
      pieces.push(Listed { row, piece: :extremes, is_unused: picks_of(class).is_empty() })
    }
  }

  for age in judgment.factors.keys().sorted() {
    is_unused = not used_factors.has((row, age))
    pieces.push(Listed { row, piece: :factor(age, judgment.factors[age]), is_unused })
  }

  if judgment.tail is some(tail) {
    pieces.push(Listed { row, piece: :tail(tail.factor), is_unused: not taken_tails.has(row) })
  }

  if node is :pool(pool) {
    for child in pool.children {
      pieces.append(pieces_under(child, used_factors, taken_tails))
    }
  }

  pieces
}

// The chosen factors that the final estimate depends on, each by its row and its step.
fn factors_used(study: Study) -> Set<(Id, Age)> {
  (frame, patterns, classes) = (study.method.frame, study.method.patterns, study.root.classes())
  var used = Set<(Id, Age)>()
  for at, line in study.estimate(:chosen) {
    (pattern, tail) = (patterns[line.basis], patterns[line.class].tail())
    for year, (latest_age, total) in classes[at].history.latest() {
      if frame.is_into_tail(year, tail) { continue }
      if pattern.growth(latest_age, frame.final_age) is none { continue }
      has_more_to_pay =
        total > 0 and (tail != one or year + frame.final_age - 1 > frame.latest_payments)
      for age in latest_age + 1..=frame.final_age {
        :chosen(_, row) = pattern.steps[age].rate else continue

        // Even a year with nothing more to pay would be left out if the step were missing.
        if has_more_to_pay or not patterns[row].underlying.has(age) { used.add((row, age)) }
      }
    }
  }

  used
}
