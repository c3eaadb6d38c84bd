// What saving a paste would do, and what in it is allowed but is likelier to be a slip.
import ./book { Book }
import ./history { History, Ratio }
import ./intake { Arrival }
import ./names { is_same_name }
import ./outline { Class, Id }
import ./path { paths_of, read_path, write_path, written_arrow }
import ./placement { add_arrivals, below_top }
import ./projection { date_of }
import ./totals { PoolSum, pool_sums }

// - `other_pools`: the saved class `name` stays in `saved`, though its name line gives `named`.
// - `twin_of` names a class that has the very same figures.
// - `spelled_out` names an older class that's called by this one's whole name line.
// - `total_of` names a pool whose other classes add up to this one.
// - `put_back` is a ratio that was left out by hand, and no longer will be.
pub type Warning =
  | other_pools(name: Text, saved: Text, named: Text)
  | drops_to_zero
  | mostly_falls
  | twin_of(Text)
  | spelled_out(Text)
  | total_of(Text)
  | put_back(Ratio)

// Where one arrival would be, and the name of the class that it would replace.
pub data Landing { path: Text, replaces: Text?, warnings: List<Warning> }

// - `landings` has one for each arrival.
// - `date` is the year of the book's latest payments, once they're saved.
// - `unfinished` names the arrivals that have a known total in a year that isn't over.
pub data Outcome { landings: List<Landing>, date: Int?, unfinished: List<Text> }

// This tries the paste on a copy, so that it can't differ from saving.
pub fn outcome_of(arrivals: [Arrival], book: Book, into: Id, this_year: Int) -> Outcome {
  var after = copy book
  ids = add_arrivals(edit after, arrivals, into)
  (were, are) = (book.top().classes(), after.top().classes())
  (paths, pools) = (paths_of(after), pool_sums(after))

  // An arrival is compared with the classes that stay, and with the arrivals before it.
  var others = were.filter(it => not ids.has(it.id)).map(it => (it.name, it.history))
  names_with_arrows = others.map(it => it.0).filter(name => name.contains(written_arrow))
  var landings = List<Landing>()
  for at, arrival in arrivals {
    id = ids[at]
    replaced: read Class? = were.first_where(it => it.id == id)
    landed = are.first_where(it => it.id == id) else panic("every arrival is in the book")

    // They're shown in this order.
    warnings = [
      about_place(arrival, paths[id], after),
      about_falls(arrival.history),
      about_twin(arrival.history, others),
      about_spelling(arrival, names_with_arrows),
      about_total(landed, pools),
    ].filter_map(it => it) + about_ratios(replaced?.left_out_ratios() else [], landed)

    landings.push(Landing {
      path: write_path(paths[id], after),
      replaces: replaced?.name,
      warnings,
    })

    others.push((arrival.name, arrival.history))
  }

  Outcome {
    landings,
    date: date_of(are.map(it => it.history)),
    unfinished: arrivals.filter(it => date_of([it.history]) == this_year).map(it => it.name),
  }
}

// A class that's replaced stays where it is. If its name line says otherwise, it may well be
// another class of the same name.
fn about_place(arrival: Arrival, path: [Text], after: Book) -> Warning? {
  if arrival.pools.is_empty() { return none }
  (name, saved_in) = (path[path.size - 1], path[..path.size - 1])
  named_in = below_top(arrival.pools, after)
  (saved, named) = (write_path(saved_in, after), write_path(named_in, after))
  if saved_in.is_empty() == named_in.is_empty() and is_same_name(saved, named) { return none }
  :other_pools(name, saved, named)
}

fn about_falls(history: History) -> Warning? {
  if history.totals.any((cell, total) => total == 0 and (history.paid_during(cell) else 0) < 0) {
    return :drops_to_zero
  }

  changes = history.totals.keys().filter(it => it.age > 1).filter_map(it => history.paid_during(it))
  if changes.count(change => change < 0) * 2 > changes.size { :mostly_falls } else { none }
}

fn about_twin(history: History, others: [(Text, History)]) -> Warning? {
  (name, _) = try others.first_where(((_, other)) => other.totals == history.totals)
  :twin_of(name)
}

// An older book may have a class that's named by a whole name line, such as "Motor › Vans".
fn about_spelling(arrival: Arrival, names: [Text]) -> Warning? {
  line = (arrival.pools + [arrival.name]).join(">")
  name =
    try names.first_where(it => read_path(it) is some(path) and is_same_name(path.join(">"), line))
  :spelled_out(name)
}

// `pools` are as they'll be once all is saved. If a pool and one inside it both match, the inner
// one says more.
fn about_total(class: Class, pools: [PoolSum]) -> Warning? {
  pool = try pools.last_where(it => it.is_repeated_by(class.id, class.history))
  :total_of(pool.name)
}

fn about_ratios(left_out: [Ratio], landed: Class) -> List<Warning> {
  left_out.filter(it => not landed.judgment.left_out.has(it.cell)).map(it => Warning.put_back(it))
}
