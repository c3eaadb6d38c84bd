// What the page says about each class and pool: how its two estimates compare, and what to do.
import ./branch { Branch, Line, classes_of, goes_together, hidden_paid, miss_of, unpaid_of }
import ./outline { Choice, Class, Id, Node, all_ids, classes_in }
import ./study { Study, are_lines_for, is_branch_of, is_line_for, lines_follow_classes }

part proofs/report

// What the trials say about a pool. A `trivial` one has fewer than two classes.
pub type Advice = pool | split | untested | trivial

// How a pool's growth suits a class. An `erratic` class is predicted badly even by its own.
pub type Fit = helped | neutral | poor | erratic | untested

pub type Verdict = of_pool(Advice) | of_class(Fit)

// - `separate` and `pooled` each have a line for every class. For a pool, `pooled` uses its own
//   growth, and for a class, that of the pool that it's directly in.
// - `taken_by` is the pool above, if any, that takes this into the final estimate.
pub data Report {
  id: Id,
  name: Text,
  parent: Id?,
  choice: Choice,
  separate: List<Line>,
  pooled: List<Line>,
  split_miss: Int,
  verdict: Verdict,
  is_whole: Bool,
  taken_by: Id?,
}

pub fn Report.is_pool(self) -> Bool { @verdict is :of_pool(_) }

// Whether the final estimate goes against the trial's advice on this pool.
pub fn Report.is_overruled(self) -> Bool {
  @taken_by is none and @verdict == :of_pool(if @is_whole { :split } else { :pool })
}

// How far the pooled estimate is above the separate one.
pub fn Report.difference(self) -> Int? {
  claim if result is some(difference) {
    difference == unpaid_of(@pooled).amount - unpaid_of(@separate).amount
      and @separate.flat_map(line => line.unpaid.map(it => it is not none))
        == @pooled.flat_map(line => line.unpaid.map(it => it is not none))
  }

  (separate, pooled) = (unpaid_of(@separate), unpaid_of(@pooled))

  // Totals that cover different years would show the missing ones as a difference.
  is_comparable = separate.counted > 0 and estimated(@separate) == estimated(@pooled)
  if is_comparable { pooled.amount - separate.amount } else { none }
}

fn estimated(lines: [Line]) -> List<Bool> {
  lines.flat_map(line => line.unpaid.map(estimate => estimate is not none))
}

// The difference as a share of the separate estimate.
pub fn Report.gap(self) -> F64? { share(try @difference(), unpaid_of(@separate).amount) }

pub fn share(part: Int, whole: Int) -> F64? {
  if whole > 0 { F64(part) / F64(whole) } else { none }
}

// Whether the pooled and split misses are within a twentieth of each other.
pub fn Report.is_close_call(self) -> Bool {
  pooled = miss_of(@pooled)
  (pooled - @split_miss).abs() <= max(pooled, @split_miss) / 20
}

// A poor fit misses by twice as much when pooled, and by a further fifth of what was paid. The
// second test keeps a class from being blamed because its own guess was lucky.
pub fn fit_of(alone: Line, pooled: Line) -> Fit {
  claim is_fit_for(result, alone, pooled)

  if alone.guesses.is_empty() { return :untested }
  paid = hidden_paid([alone]).abs()
  extra = pooled.miss - alone.miss
  if extra > alone.miss and extra > paid / 5 { return :poor }
  if min(alone.miss, pooled.miss) > paid / 2 { return :erratic }
  if pooled.miss < alone.miss { :helped } else { :neutral }
}

spec fn is_fit_for(fit: Fit, alone: Line, pooled: Line) -> Bool {
  is_tested = alone.guesses.size > 0
  paid = alone.guesses.sum(guess => guess.actual).abs()
  both_miss = 2 * alone.miss > paid and 2 * pooled.miss > paid
  (fit == :untested) == not is_tested
    and (fit == :poor) == fits_badly(alone, pooled)
    and (fit == :erratic) == (is_tested and both_miss and not fits_badly(alone, pooled))
    and (fit == :helped) == (is_tested and not both_miss and pooled.miss < alone.miss)
}

spec fn fits_badly(alone: Line, pooled: Line) -> Bool {
  alone.guesses.size > 0
    and pooled.miss > 2 * alone.miss
    and 5 * (pooled.miss - alone.miss) > alone.guesses.sum(guess => guess.actual).abs()
}

fn advice_for(branch: Branch) -> Advice {
  if branch.together.size < 2 { return :trivial }
  if branch.together.all(line => line.guesses.is_empty()) { return :untested }
  if branch.is_better_pooled() { :pool } else { :split }
}

// A report for everything in the outline, from the top down.
pub fn reports_of(study: Study) -> Map<Id, Report> {
  claim every id, report in result { report.id == id and compares_fairly(report, study) }
  claim every id in all_ids(study.root) { result.has(id) }
  claim every _, report in result { is_report_under(report, study.top, none) }

  var reports = Map<Id, Report>()
  add_reports(edit reports, study.root, study.top, none, none, proof_only(study))
  reports
}

// Both sides are the study's lines for the same classes, one with each class's own growth and the
// other with the pool's.
spec fn compares_fairly(report: Report, study: Study) -> Bool {
  are_from(report.separate, study)
    and are_from(report.pooled, study)
    and (every line in report.separate { line.basis == line.class })
    and if report.is_pool() {
      classes_of(report.pooled) == classes_of(report.separate)
        and every line in report.pooled { line.basis == report.id }
    } else {
      classes_of(report.separate) == [report.id]
        and report.pooled.size > 0
        and every line in report.pooled {
          line.class == report.id and line.basis == (report.parent else report.id)
        }
    }
}

// The report is true of this branch or one under it, and names the highest pool that takes it in.
spec fn is_report_under(report: Report, branch: Branch, taken_by: Id?) -> Bool {
  taker = if taken_by is none and goes_together(branch, :chosen) {
    some(branch.id)
  } else {
    taken_by
  }

  (report.taken_by == taken_by and is_true_of(report, branch))
    or any child in branch.children { is_report_under(report, child, taker) }
}

// Its advice is what the suggested plan does, and it's called pooled just when the final estimate
// would pool it.
spec fn is_true_of(report: Report, branch: Branch) -> Bool {
  report.id == branch.id
    and report.split_miss == branch.split_miss
    and report.is_whole == goes_together(branch, :chosen)
    and match report.verdict {
      :of_pool(:pool) => goes_together(branch, :suggested)
      :of_pool(:split) => not goes_together(branch, :suggested)
      :of_pool(:trivial) => branch.together.size < 2
      :of_pool(:untested) => every line in branch.together { line.guesses.size == 0 }
      :of_class(fit) => report.separate.first() is some(alone)
        and report.pooled.first() is some(pooled)
        and is_fit_for(fit, alone, pooled)
    }
}

spec fn are_from(lines: [Line], study: Study) -> Bool {
  every line in lines {
    any class in classes_in(study.root) { is_line_for(line, class, study.method) }
  }
}

fn add_reports(
  edit reports: Map<Id, Report>,
  node: Node,
  branch: Branch,
  parent: read Branch?,
  taken_by: Id?,
  study: ProofOnly<Study>,
) {
  proved require is_branch_of(branch, node, study.method)
  proved require are_among(classes_in(node), study)
  proved require if parent is some(pool) {
    are_from(pool.together, study) and every line in pool.together { line.basis == pool.id }
  }

  proved require every id, report in reports { report.id == id and compares_fairly(report, study) }
  claim every id, report in reports { report.id == id and compares_fairly(report, study) }
  claim every id: Id {
    reports.has(id) == (old reports.has(id) or all_ids(node).has(id))
  }

  claim every id, report in reports {
    identical(old reports.get(id), some(report)) or is_report_under(report, branch, taken_by)
  }

  proof lines_follow_classes(branch, node, :separate, study.method)
  separate = branch.lines(:separate)
  proof lines_are_from(separate, classes_in(node), study)
  proof lines_are_from(branch.together, classes_in(node), study)
  pooled = match (node, parent) {
    (:class(class), some(pool)) => pool.together.filter(line => line.class == class.id)
    else => branch.together
  }

  verdict: Verdict = if node is :pool(_) {
    :of_pool(advice_for(branch))
  } else {
    :of_class(fit_of(separate[0], pooled[0]))
  }

  is_whole = branch.is_whole(:chosen)
  reports[branch.id] = Report {
    id: branch.id,
    name: node.name(),
    parent: parent?.id,
    choice: branch.choice,
    separate,
    pooled,
    split_miss: branch.split_miss,
    verdict,
    is_whole,
    taken_by,
  }

  :pool(pool) = node else return
  taker = if taken_by is none and is_whole { some(branch.id) } else { taken_by }
  for at, child in pool.children {
    invariant every id, report in reports { report.id == id and compares_fairly(report, study) }
    invariant every id: Id {
      reports.has(id)
        == (old reports.has(id)
          or id == pool.id
          or any done in pool.children[..at] { all_ids(done).has(id) })
    }

    invariant every id, report in reports {
      identical(old reports.get(id), some(report)) or is_report_under(report, branch, taken_by)
    }

    add_reports(edit reports, child, branch.children[at], branch, taker, study)
  }
}

// How a class would fare with the growth of one pool, which it needn't be in.
pub data Option { pool: Id, name: Text, line: Line, fit: Fit, holds_class: Bool }

pub fn options_for(class: Class, study: Study, reports: Map<Id, Report>) -> List<Option> {
  claim every option in result {
    option.line.basis == option.pool
      and is_line_for(option.line, class, study.method)
      and is_fit_for(option.fit, study.method.line(class, class.id), option.line)
      and reports.get(option.pool) is some(report)
      and option.holds_class == classes_of(report.pooled).has(class.id)
  }

  // No pool that has classes is passed over.
  claim every id, report in reports {
    if report.is_pool() and report.pooled.size > 0 {
      any option in result { option.pool == id }
    }
  }

  alone = study.method.line(class, class.id)
  reports.filter_map((id, report) => {
    if not report.is_pool() or report.pooled.is_empty() { return none }
    line = study.method.line(class, id)
    holds_class = report.pooled.any(member => member.class == class.id)
    Option { pool: id, name: report.name, fit: fit_of(alone, line), line, holds_class }
  })
}

// The other pool whose growth predicts a class best, if that beats the class's own.
pub fn better_home(options: [Option]) -> Option? {
  claim (result is none) == every option in options { option.holds_class or option.fit != :helped }
  claim if result is some(home) {
    options.has(home) and home.fit == :helped and not home.holds_class and every other in options {
      other.holds_class or other.fit != :helped or home.line.miss <= other.line.miss
    }
  }

  options.filter(it => it.fit == :helped and not it.holds_class).min_by(it => it.line.miss)
}

// The move that's offered beats the class's own growth, and no other pool would do better, whatever
// its fit is called.
pub proof fn offered_move_is_best(class: Class, study: Study, reports: Map<Id, Report>) {
  spec options = options_for(class, study, reports)
  claim if better_home(options) is some(home) {
    home.line.miss < study.method.line(class, class.id).miss
      and every other in options { other.holds_class or home.line.miss <= other.line.miss }
  }
}
