// Compares the rules with a slow, plain version, on generated outlines with gaps and zeros.
import ./book { Book, root_id }
import ./factor { Factor }
import ./helpers { cell, studied, triangle }
import ./history { Age }
import ./judgment { Judgment, Tail }
import ./outline { Choice, Class, Id }
import ./ledger { postings_of }
import ./pieces { Listed, pieces_of }
import ./study { TrialCount }

type Few = Int where 0 <= it <= 3
type Row = Int where 0 <= it <= 7
type Payment = Int where 0 <= it <= 90

type Step =
  | add_pool(Few)
  | add_class(Few, [Payment; 10])
  | erase(Few, Few, Few)
  | choose(Few, Choice)
  | move(Few, Few)
  | leave_out(Few, Few, Few)
  | set_factor(Row, Few, Factor?)
  | set_tail(Row, Factor?)

type Steps = List<Step> where it.size <= 14

fn ids(book: Book, are_pools: Bool) -> List<Id> {
  book.entries().filter(it => (it.node is :pool(_)) == are_pools).map(it => it.node.id())
}

fn pick(ids: [Id], n: Row) -> Id { ids[n % ids.size] }

fn add_class(edit book: Book, parent: Id, paid: [Payment]) {
  rows = [paid[..4], paid[4..7], paid[7..9], paid[9..]].map(row => {
    List.filled_by(row.size, last => some(row[..last + 1].sum(it => Int(it))))
  })

  _ = book.add_class(parent, "Class", triangle(2023, rows))
}

fn judgment_of(book: Book, id: Id) -> Judgment {
  (book.find(id) else panic("it's there")).node.judgment()
}

fn book_after(steps: [Step]) -> Book {
  var book = Book()
  add_class(edit book, root_id, [5, 9, 2, 1, 7, 3, 4, 6, 8, 2])
  for step in steps {
    (pools, classes) = (ids(book, true), ids(book, false))
    match step {
      :add_pool(parent) => _ = book.add_pool(pick(pools, parent), "Pool")
      :add_class(parent, paid) => add_class(edit book, pick(pools, parent), paid)
      :choose(pool, choice) => book.choose(pick(pools, pool), choice)
      :move(class, parent) => _ = book.move(pick(classes, class), pick(pools, parent), none)
      :leave_out(class, row, column) => {
        (id, place) = (pick(classes, class), cell(2023 + row % 3, column % 3 + 2))
        if book.find(id)?.node.history().ratio_at(place) is none { continue }
        var judgment = judgment_of(book, id)
        judgment.set_left_out(place, true)
        book.set_judgment(id, judgment)
      }
      :set_factor(row, column, factor) => {
        id = pick(pools + classes, row)
        var judgment = judgment_of(book, id)
        judgment.set_factor(column + 2, factor)
        book.set_judgment(id, judgment)
      }
      :set_tail(row, factor) => {
        id = pick(pools + classes, row)
        tail = factor.map(it => Tail { factor: it, age: 4 })
        book.set_judgment(id, Judgment { ..judgment_of(book, id), tail })
      }
      :erase(class, row, column) => {
        var history = book.find(pick(classes, class))?.node.history() else panic("it's there")

        // The corners stay, so that every book has the same years and ages.
        if row != 3 and column != 3 { history.totals.swap_remove(cell(2023 + row, column + 1)) }
        book.set_history(pick(classes, class), history)
      }
    }
  }

  book
}

// The id, and those of the pools above it, nearest first.
fn lineage(book: Book, id: Id) -> List<Id> {
  parent = book.find(id)?.parent else return [id]
  [id] + lineage(book, parent)
}

fn figure(class: Class, year: Int, age: Int) -> Int? {
  if age < 1 { none } else { class.history.at(cell(year, age)).map(total => Int(total)) }
}

// The years whose ratios a class's switch picks at one step. These totals are small enough for
// floats to rank exactly.
fn picked_years(class: Class, age: Int, hidden_from: Int) -> List<Int> {
  var ranked = List<(Int, F64)>()
  for year in 2019..hidden_from - age + 1 {
    from = figure(class, year, age - 1) else continue
    to = figure(class, year, age) else continue
    if from > 0 and not class.judgment.left_out.has(cell(year, age)) {
      ranked.push((year, F64(to) / F64(from)))
    }
  }

  if not class.judgment.leaves_out_extremes or ranked.size < 4 { return [] }
  highest = ranked.filter(it => ranked.all(other => other.1 <= it.1))[0].0
  rest = ranked.filter(it => it.0 != highest)
  [highest, rest.filter(it => rest.all(other => other.1 >= it.1))[0].0]
}

fn factor(book: Book, basis: Id, age: Int, hidden_from: Int) -> F64? {
  is_trial = hidden_from <= 2026
  for id in lineage(book, basis) {
    if not is_trial and judgment_of(book, id).factors.get(Age(age)) is some(chosen) {
      return F64(chosen) / 10000.0
    }

    members = book.top().classes().filter(class => lineage(book, class.id).has(id))
    picked = Map.of(members, it => (it.id, picked_years(it, age, hidden_from)))
    for needs_all in [true, false] {
      var from = 0, to = 0
      for year in 2019..hidden_from - age + 1 {
        able = members.filter(
          it => figure(it, year, age - 1) is not none and figure(it, year, age) is not none
        )
        if needs_all and able.size < members.size { continue }
        kept = able.filter(
          it => not it.judgment.left_out.has(cell(year, age)) and not picked[it.id].has(year)
        )
        from += kept.filter_map(it => figure(it, year, age - 1)).sum()
        to += kept.filter_map(it => figure(it, year, age)).sum()
      }

      if from > 0 { return F64(to) / F64(from) }
    }
  }

  none
}

fn unpaid(book: Book, class: Class, basis: Id, year: Int) -> F64? {
  latest = try [1, 2, 3, 4].last_where(age => figure(class, year, age) is not none)
  var total = F64(try figure(class, year, latest)), after_2026 = 0.0
  for age in latest + 1..=4 {
    next = total * try factor(book, basis, age, 2027)
    if year + age - 1 > 2026 { after_2026 += next - total }
    total = next
  }

  tail = lineage(book, class.id).filter_map(id => judgment_of(book, id).tail).first()

  // These years reached the oldest age before 2026.
  if year < 2023 and (tail?.factor else 10000) != 10000 { return none }
  after_2026 + total * (F64(tail?.factor else 10000) / 10000.0 - 1.0)
}

fn misses(book: Book, class: Class, basis: Id, trials: Int) -> List<F64> {
  var misses = List<F64>()
  for hidden in 2027 - trials..2027 {
    for year in 2019..hidden {
      age = hidden - year + 1
      opening = figure(class, year, age - 1) else continue
      closing = figure(class, year, age) else continue
      growth = factor(book, basis, age, hidden) else continue
      misses.push((F64(opening) * growth - F64(closing)).abs())
    }
  }

  misses
}

test "estimates and trials agree with the plain version" (steps: Steps, trials: TrialCount) {
  expect_agreement(book_after(steps), trials)
}

fn expect_agreement(book: Book, trials: TrialCount) {
  study = studied(book.top(), trials: trials)
  for class in book.top().classes() {
    for basis in lineage(book, class.id) {
      line = study.method.line(class, basis)
      for at, found in line.unpaid {
        year = study.method.frame.first_year + at
        wanted = unpaid(book, class, basis, year)
        expect (found is none) == (wanted is none)
        if found is some(cents) and wanted is some(exact) {
          // If the total for 2026 is missing, that's rounded as well as the final one.
          roundings = if year >= 2023 and figure(class, year, 2027 - year) is none {
            2.0
          } else {
            1.0
          }

          expect (F64(cents) - exact).abs() < 0.51 * roundings
        }
      }

      wanted = misses(book, class, basis, trials)
      expect line.guesses.size == wanted.size
      expect (F64(line.miss) - wanted.sum()).abs() <= 0.51 * F64(wanted.size)

      // Otherwise a grouping could win just by being tested on less.
      expect line.guesses.map(it => it.cell)
        == study.method.line(class, class.id).guesses.map(it => it.cell)
    }
  }
}

test "a class is estimated with the highest pool that's set to be pooled" (steps: Steps) {
  var book = book_after(steps)
  for entry in book.entries() {
    if entry.node is :pool(pool) and pool.choice == :suggested { book.choose(pool.id, :split) }
  }

  study = studied(book.top())
  wanted = book.top().classes().map(class => {
    highest = lineage(book, class.id)
      .last_where(id => book.find(id)?.node is some(:pool(pool)) and pool.choice == :pool)
    study.method.line(class, highest else class.id)
  })

  expect study.estimate(:chosen) == wanted
}

// These make Whole book(class, pool(class, pool(class, class))), so that judgment has pools to pass
// through. Two classes begin from nothing in some years, and have to borrow.
const nested: List<Step> = [
  :add_pool(0),
  :add_class(1, [9, 30, 4, 2, 11, 50, 3, 8, 20, 12]),
  :add_pool(1),
  :add_class(2, [0, 0, 0, 7, 0, 6, 5, 3, 9, 0]),
  :add_class(2, [0, 0, 0, 0, 0, 0, 0, 0, 4, 5]),
]

test "a nested book agrees with the plain version too" (steps: Steps, trials: TrialCount) {
  set_time_limit(2m)
  expect_agreement(book_after(nested + steps), trials)
}

// Gives every class the years from 2019 on, so that its switch has enough to rank. Their payments
// are so small that many ratios are tied, or from zero.
fn with_switches(steps: [Step], paid: [Few; 19], are_on: [Bool; 4]) -> Book {
  var book = book_after(nested + steps)
  for at, class in book.top().classes() {
    earlier = List.filled_by(4, row => List.filled_by(4, last => {
      some(List.filled_by(last + 1, it => Int(paid[(at * 7 + row * 4 + it) % 19])).sum())
    }))

    var history = copy class.history
    for place, total in triangle(2019, earlier).totals { history.totals[place] = total }
    book.set_history(class.id, history)
    book.set_judgment(class.id, Judgment { ..class.judgment, leaves_out_extremes: are_on[at % 4] })
  }

  book
}

test "switches agree with the plain version" (
  steps: Steps,
  paid: [Few; 19],
  are_on: [Bool; 4],
  trials: TrialCount,
) {
  set_time_limit(2m)
  expect_agreement(with_switches(steps, paid, are_on), trials)
}

test "switches change no history or Paid, nor which payments a trial scores" (
  steps: Steps,
  paid: [Few; 19],
  are_on: [Bool; 4],
) {
  (on, off) = (with_switches(steps, paid, are_on), with_switches(steps, paid, [false; 4]))
  expect on.top().without_judgment() == off.top().without_judgment()
  seen = [on, off].map(book => postings_of(studied(book.top(), trials: 3)).map(it => {
    (it.paid, it.years_short(), it.line.guesses.map(guess => (guess.cell, guess.actual)))
  }))

  expect seen[0] == seen[1]
}

test "factors, tails and hidden ratios change no trial" (steps: Steps, trials: TrialCount) {
  book = book_after(nested + steps)
  var plainer = copy book
  for entry in book.entries() {
    earlier = entry.node.judgment().left_out.filter(it => it.year + it.age - 1 < 2026)
    plainer.set_judgment(entry.node.id(), Judgment { left_out: earlier })
  }

  (judged, plain) = (studied(book.top(), trials: trials), studied(plainer.top(), trials: trials))
  for class in book.top().classes() {
    for basis in lineage(book, class.id) {
      expect judged.method.line(class, basis).guesses == plain.method.line(class, basis).guesses
    }
  }
}

test "judgment changes no history, and nothing that's been paid" (steps: Steps) {
  book = book_after(nested + steps)
  raw = book_after(
    nested
      + steps.filter(it => it is not :leave_out(_, _, _) | :set_factor(_, _, _) | :set_tail(_, _))
  )
  expect book.top().without_judgment() == raw.top()
  expect book.top().is_judged() == (book != raw)
  expect postings_of(studied(book.top())).map(it => (it.paid, it.years_short()))
    == postings_of(studied(raw.top())).map(it => (it.paid, it.years_short()))
}

// The final estimate, if a factor or a tail were `instead`.
fn unpaid_with(book: Book, listed: Listed, instead: Factor?) -> List<List<Int?>> {
  var judgment = judgment_of(book, listed.row)
  match listed.piece {
    :ratio(_) | :extremes => {}
    :factor(age, _) => judgment.set_factor(age, instead)
    :tail(_) => judgment.tail = instead.map(factor => Tail { factor, age: 4 })
  }

  var changed = copy book
  changed.set_judgment(listed.row, judgment)
  studied(changed.top()).estimate(:chosen).map(line => line.unpaid)
}

test "every piece is listed, and one that's unused could be changed to no effect" (steps: Steps) {
  book = book_after(nested + steps)
  pieces = pieces_of(studied(book.top()))
  for entry in book.entries() {
    judgment = entry.node.judgment()
    expect pieces.count(it => it.row == entry.node.id())
      == judgment.left_out.size + judgment.factors.size + if judgment.tail is none { 0 } else { 1 }
  }

  // A factor can grow an old total up to now, and add nothing because later growth comes to 1.
  // pieces.tests has the years that lack their latest totals.
  is_up_to_date = postings_of(studied(book.top())).all(it => it.years_short() == 0)
  for listed in pieces.filter(it => it.piece is not :ratio(_)) {
    removed = unpaid_with(book, listed, none)
    does_nothing =
      unpaid_with(book, listed, 5000) == removed and unpaid_with(book, listed, 100_0000) == removed
    if listed.is_unused { expect does_nothing }
    if listed.piece is :tail(_) {
      expect listed.is_unused == not book.top().classes().any(class => {
        lineage(book, class.id).first_where(id => judgment_of(book, id).tail is not none)
          == listed.row
      })
    } else if is_up_to_date {
      expect listed.is_unused == does_nothing
    }
  }
}
