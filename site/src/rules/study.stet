// Chain ladder and its trials, worked out at every level of an outline.
import ./branch { Branch, Line, Plan, classes_of }
import ./growth { Pattern, patterns_of }
import ./outline { Class, Id, Node, classes_in }
import ./projection { Frame, frame_of, unpaid_by_year }
import ./trial { Trial }

// How many of the latest years are hidden, each in a trial of its own.
pub type TrialCount = Int where 1 <= it <= 3

// All that it takes to estimate any class with the growth of any part of the outline.
pub data Method { frame: Frame, patterns: Map<Id, Pattern>, trials: List<Trial> }

pub fn Method.line(self, class: Class, basis: Id) -> Line {
  claim result.class == class.id and result.basis == basis

  guesses = @trials.flat_map(trial => trial.guesses(basis, class.history))
  Line {
    class: class.id,
    basis,
    unpaid: unpaid_by_year(class.history, @patterns[basis], @frame),
    miss: guesses.sum(guess => guess.miss()),
    guesses,
  }
}

fn Method.branch(self, node: Node) -> Branch {
  claim classes_of(result.together) == ids_in(node)

  together = node.classes().map(class => @line(class, node.id()))
  :pool(pool) = node else return Branch(node.id(), :suggested, together, [])
  children = pool.children.map(child => @branch(child))
  proof same_classes(pool.children, children)
  Branch(pool.id, pool.choice, together, children)
}

pub spec fn ids_in(node: Node) -> [Id] { classes_in(node).map(class => class.id) }

proof fn same_classes(nodes: [Node], branches: [Branch]) {
  require nodes.size == branches.size
  require every i in 0..nodes.size { classes_of(branches[i].together) == ids_in(nodes[i]) }
  claim nodes.flat_map(node => classes_in(node)).map(class => class.id)
    == branches.flat_map(branch => classes_of(branch.together))

  if nodes.size > 0 {
    same_classes(nodes[..nodes.size - 1], branches[..nodes.size - 1])
  }
}

pub type Study { pub readonly root: Node, pub readonly method: Method, pub readonly top: Branch }
  claim classes_of(@top.together) == ids_in(@root)

// Returns none if the outline has no figures.
pub fn study_of(root: Node, trial_count: TrialCount) -> Study? {
  claim if result is some(study) { identical(study.root, root) }

  frame = try frame_of(root.classes().map(class => class.history))
  trials = List.filled_by(trial_count, back => Trial(root, frame.latest_payments - back))
  method = Method { frame, patterns: patterns_of(root), trials }
  Study { root, top: method.branch(root), method }
}

// The estimate for the whole book. It has one line for each class in the outline, and no others.
pub fn Study.estimate(self, plan: Plan) -> List<Line> {
  claim classes_of(result) == ids_in(@root)

  @top.lines(plan)
}
