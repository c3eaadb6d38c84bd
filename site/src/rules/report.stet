// What the page says about each class and pool: how its two estimates compare, and what to do.
import ./branch { Branch, Line, hidden_paid, miss_of, unpaid_of }
import ./outline { Choice, Class, Id, Node }
import ./study { Study }

// What the trials say about a pool. A `trivial` one has fewer than two classes.
pub type Advice = pool | split | untested | trivial

// How a pool's growth suits a class. An `erratic` class is predicted badly even by its own.
pub type Fit = helped | neutral | poor | erratic | untested

pub type Verdict = of_pool(Advice) | of_class(Fit)

// - `separate` and `pooled` each have a line for every class. For a pool, `pooled` uses its own
//   growth, and for a class, that of the pool that it's directly in.
// - `taken_by` is the pool above, if any, that takes this into the final estimate.
pub data Report {
  id: Id,
  name: Text,
  parent: Id?,
  choice: Choice,
  separate: List<Line>,
  pooled: List<Line>,
  split_miss: Int,
  verdict: Verdict,
  is_whole: Bool,
  taken_by: Id?,
}

pub fn Report.is_pool(self) -> Bool { @verdict is :of_pool(_) }

// Whether the final estimate goes against the trial's advice on this pool.
pub fn Report.is_overruled(self) -> Bool {
  @taken_by is none and @verdict == :of_pool(if @is_whole { :split } else { :pool })
}

// How far the pooled estimate is above the separate one.
pub fn Report.difference(self) -> Int? {
  (separate, pooled) = (unpaid_of(@separate), unpaid_of(@pooled))

  // Totals that cover different years would show the missing ones as a difference.
  is_comparable = separate.counted > 0 and estimated(@separate) == estimated(@pooled)
  if is_comparable { pooled.amount - separate.amount } else { none }
}

fn estimated(lines: [Line]) -> List<Bool> {
  lines.flat_map(line => line.unpaid.map(estimate => estimate is not none))
}

// The difference as a share of the separate estimate.
pub fn Report.gap(self) -> F64? { share(try @difference(), unpaid_of(@separate).amount) }

pub fn share(part: Int, whole: Int) -> F64? {
  if whole > 0 { F64(part) / F64(whole) } else { none }
}

// Whether the pooled and split misses are within a twentieth of each other.
pub fn Report.is_close_call(self) -> Bool {
  pooled = miss_of(@pooled)
  (pooled - @split_miss).abs() <= max(pooled, @split_miss) / 20
}

// A poor fit misses by twice as much when pooled, and by a further fifth of what was paid. The
// second test keeps a class from being blamed because its own guess was lucky.
pub fn fit_of(alone: Line, pooled: Line) -> Fit {
  if alone.guesses.is_empty() { return :untested }
  paid = hidden_paid([alone]).abs()
  if pooled.miss / 2 > alone.miss and pooled.miss - alone.miss > paid / 5 { return :poor }
  if min(alone.miss, pooled.miss) > paid / 2 { return :erratic }
  if pooled.miss < alone.miss { :helped } else { :neutral }
}

fn advice_for(branch: Branch) -> Advice {
  if branch.together.size < 2 { return :trivial }
  if branch.together.all(line => line.guesses.is_empty()) { return :untested }
  if branch.is_better_pooled() { :pool } else { :split }
}

// A report for everything in the outline, from the top down.
pub fn reports_of(study: Study) -> Map<Id, Report> {
  var reports = Map<Id, Report>()
  add_reports(edit reports, study.root, study.top, none, none)
  reports
}

fn add_reports(
  edit reports: Map<Id, Report>,
  node: Node,
  branch: Branch,
  parent: read Branch?,
  taken_by: Id?,
) {
  separate = branch.lines(:separate)
  pooled = match (node, parent) {
    (:class(class), some(pool)) => pool.together.filter(line => line.class == class.id)
    else => branch.together
  }

  verdict: Verdict = if node is :pool(_) {
    :of_pool(advice_for(branch))
  } else {
    :of_class(fit_of(separate[0], pooled[0]))
  }

  is_whole = branch.is_whole(:chosen)
  reports[branch.id] = Report {
    id: branch.id,
    name: node.name(),
    parent: parent?.id,
    choice: branch.choice,
    separate,
    pooled,
    split_miss: branch.split_miss,
    verdict,
    is_whole,
    taken_by,
  }

  :pool(pool) = node else return
  taker = if taken_by is none and is_whole { some(branch.id) } else { taken_by }
  for at, child in pool.children {
    add_reports(edit reports, child, branch.children[at], branch, taker)
  }
}

// How a class would fare with the growth of one pool, which it needn't be in.
pub data Option { pool: Id, name: Text, line: Line, fit: Fit, holds_class: Bool }

pub fn options_for(class: Class, study: Study, reports: Map<Id, Report>) -> List<Option> {
  alone = study.method.line(class, class.id)
  reports.filter_map((id, report) => {
    if not report.is_pool() or report.pooled.is_empty() { return none }
    line = study.method.line(class, id)
    holds_class = report.pooled.any(member => member.class == class.id)
    Option { pool: id, name: report.name, fit: fit_of(alone, line), line, holds_class }
  })
}

// The other pool whose growth predicts a class best, if that beats the class's own.
pub fn better_home(options: [Option]) -> Option? {
  options.filter(it => it.fit == :helped and not it.holds_class).min_by(it => it.line.miss)
}
