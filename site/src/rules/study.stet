// Chain ladder and its trials, worked out at every level of an outline.
import ./branch { Branch, Line, Plan, classes_of, goes_together, lines_under }
import ./factor { one }
import ./growth { Pattern, patterns_of }
import ./history { History, max_year }
import ./outline { Class, Id, Node, all_ids, classes_in, tails_in }
import ./projection { Frame, frame_of, is_unpaid_of, spans, unpaid_by_year }
import ./trial { Trial, payments_in, payments_to_score, tests_alike }

part proofs/study

// How many of the latest years are hidden, each in a trial of its own.
pub type TrialCount = Int where 1 <= it <= 3

// All that it takes to estimate any class with the growth of any part of the outline.
pub data Method { frame: Frame, patterns: Map<Id, Pattern>, trials: List<Trial> }

pub fn Method.line(self, class: Class, basis: Id) -> Line {
  claim result.class == class.id and result.basis == basis
  claim is_line_for(result, class, self)

  guesses = @trials.flat_map(trial => trial.guesses(basis, class.history))
  Line {
    class: class.id,
    basis,
    unpaid: unpaid_by_year(class.history, @patterns[basis], @frame, @patterns[class.id].tail()),
    miss: guesses.sum(guess => guess.miss()),
    guesses,
  }
}

// The line is worked out from the class's figures and tail and the growth of its basis, and its
// miss from the guesses of every trial. Errors don't cancel. The tail is the same whatever the
// basis.
pub spec fn is_line_for(line: Line, class: Class, method: Method) -> Bool {
  line.class == class.id
    and method.patterns.get(line.basis) is some(pattern)
    and method.patterns.get(class.id) is some(own)
    and is_unpaid_of(line.unpaid, class.history, pattern, method.frame, own.tail())
    and line.guesses == method.trials.flat_map(trial => trial.guesses(line.basis, class.history))
    and line.miss == line.guesses.sum(guess => (guess.predicted - guess.actual).abs())
}

fn Method.branch(self, node: Node) -> Branch {
  claim classes_of(result.together) == ids_in(node)
  claim is_branch_of(result, node, self)

  together = node.classes().map(class => @line(class, node.id()))
  :pool(pool) = node else return Branch(node.id(), :suggested, together, [])
  children = pool.children.map(child => @branch(child))
  proof same_classes(pool.children, children)
  Branch(pool.id, pool.choice, together, children)
}

// At every level, a branch has its node's classes, each estimated with that node's growth.
pub spec fn is_branch_of(branch: Branch, node: Node, method: Method) -> Bool {
  branch.id == node.id()
    and are_lines_for(branch.together, classes_in(node), method)
    and (every line in branch.together { line.basis == node.id() })
    and match node {
      :class(_) => branch.children.size == 0
      :pool(pool) => branch.choice == pool.choice
        and branch.children.size == pool.children.size
        and every at, child in pool.children { is_branch_of(branch.children[at], child, method) }
    }
}

// Each line is worked out from the figures of the class in its place.
pub spec fn are_lines_for(lines: [Line], classes: [Class], method: Method) -> Bool {
  lines.size == classes.size
    and every at, class in classes { is_line_for(lines[at], class, method) }
}

pub spec fn ids_in(node: Node) -> [Id] { classes_in(node).map(class => class.id) }

pub type Study { pub readonly root: Node, pub readonly method: Method, pub readonly top: Branch }
  claim classes_of(@top.together) == ids_in(@root)
  // The frame, the growth and the branches are all worked out from this outline.
  claim spans(@method.frame, classes_in(@root).map(class => class.history))
  claim identical(@method.patterns, patterns_of(@root))
  claim every id: Id { @method.patterns.has(id) == all_ids(@root).has(id) }
  claim every id, pattern in @method.patterns {
    tails_in(@root, none).has((id, pattern.taken?.tail))
  }
  claim is_branch_of(@top, @root, @method)
  // The trials are of this outline, and hide the latest year, the one before it, and so on.
  claim every back, trial in @method.trials {
    trial.year == @method.frame.latest_payments - back
      and identical(trial, Trial(@root, trial.year))
      and tests_alike(trial, @root)
  }

// Returns none if the outline has no figures.
pub fn study_of(root: Node, trial_count: TrialCount) -> Study? {
  claim if result is some(study) {
    identical(study.root, root) and study.method.trials.size == trial_count
  }

  claim (result is none) == every class in classes_in(root) { class.history.totals.is_empty() }

  frame = try frame_of(root.classes().map(class => class.history))
  trials = List.filled_by(trial_count, back => Trial(root, frame.latest_payments - back))
  method = Method { frame, patterns: patterns_of(root), trials }
  Study { root, top: method.branch(root), method }
}

// The estimate for the whole book. It has one line for each class in the outline, and no others.
pub fn Study.estimate(self, plan: Plan) -> List<Line> {
  claim classes_of(result) == ids_in(@root)
  claim identical(result, lines_under(@top, plan))
  claim is_estimate_of(result, @root, plan, @method)

  // Each accident year up to the date of the estimate has a place, even if no class has figures for
  // it. So it can be left out, but never passed over.
  claim every line in result {
    @method.frame.first_year + line.unpaid.size > min(@method.frame.latest_payments, max_year)
  }

  proof lines_follow_classes(@top, @root, plan, @method)
  @top.lines(plan)
}

// Each class is estimated from its own figures, with its own growth or that of a pool it's in.
pub spec fn is_estimate_of(lines: [Line], node: Node, plan: Plan, method: Method) -> Bool {
  are_lines_for(lines, classes_in(node), method) and every line in lines {
    is_within(line.class, line.basis, node)
      and (if plan == :separate { line.basis == line.class })
      and (if plan == :pooled { line.basis == node.id() })
  }
}

// The class is `outer` itself, or is somewhere under it.
pub spec fn is_within(class: Id, outer: Id, node: Node) -> Bool {
  claim if result { all_ids(node).has(outer) }

  (node.id() == outer and ids_in(node).has(class))
    or (node is :pool(pool) and any child in pool.children { is_within(class, outer, child) })
}

// However a class is grouped, its line has one tail: the one that the outline gives it.
pub proof fn groupings_have_the_same_tail(study: Study, class: Class, line: Line) {
  require is_line_for(line, class, study.method)
  claim any (id, tail) in tails_in(study.root, none) {
    id == class.id
      and study.method.patterns.get(line.basis) is some(pattern)
      and is_unpaid_of(
        line.unpaid,
        class.history,
        pattern,
        study.method.frame,
        tail?.factor else one,
      )
  }
}

// However a class is grouped, it's scored on the same payments: those of the latest years.
pub proof fn groupings_are_scored_alike(study: Study, class: Class, line: Line) {
  require is_line_for(line, class, study.method)
  claim payments_in(line.guesses) == study.method.trials.flat_map(
    trial => payments_to_score(study.root, trial.year, class.history)
  )

  all_score_alike(study.method.trials, study.root, line.basis, class.history)
}

// Each guess on a study's line is the prediction of a trial that hides the year of that payment.
// So `hidden_payments_are_unused` holds of every guess that a miss is added up from.
pub proof fn guesses_come_from_trials(study: Study, class: Class, line: Line) {
  require is_line_for(line, class, study.method)
  claim every guess in line.guesses {
    year = guess.cell.paid_in()
    0 <= study.method.frame.latest_payments - year < study.method.trials.size
      and Trial(study.root, year).predict(line.basis, class.history, guess.cell) == guess.predicted
  }

  prove every trial in study.method.trials {
    every guess in trial.guesses(line.basis, class.history) {
      guess.cell.paid_in() == trial.year
        and trial.predict(line.basis, class.history, guess.cell) == guess.predicted
    }
  }
}
