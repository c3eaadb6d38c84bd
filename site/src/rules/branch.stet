// Deciding which branches of the outline are estimated together.
import ./outline { Choice, Id }
import ./projection { Unpaid, total_unpaid }
import ./trial { Guess }

// One class, estimated with the growth of `basis`, which is a pool or the class itself.
// - `unpaid` has an estimate for each accident year.
// - `miss` is how far the guesses were out in all. Being too high doesn't make up for being too
//   low.
pub data Line { class: Id, basis: Id, unpaid: List<Int?>, guesses: List<Guess>, miss: Int }

pub fn unpaid_of(lines: [Line]) -> Unpaid {
  // Each year of each line counts once, either in the amount or as left out.
  claim result.amount == lines.sum(line => line.unpaid.sum(estimate => estimate else 0))
  claim result.left_out == lines.sum(line => line.unpaid.count(estimate => estimate is none))
  claim result.counted == lines.sum(line => line.unpaid.count(estimate => estimate is not none))

  total_unpaid(lines.flat_map(line => line.unpaid))
}

pub fn miss_of(lines: [Line]) -> Int { lines.sum(line => line.miss) }

// What was really paid in the cells that the trials predicted.
pub fn hidden_paid(lines: [Line]) -> Int {
  lines.sum(line => line.guesses.sum(guess => guess.actual))
}

pub spec fn classes_of(lines: [Line]) -> [Id] { lines.map(line => line.class) }

// `chosen` follows the analyst's choice for each pool.
pub type Plan = separate | pooled | suggested | chosen

// A class or a pool. `together` has a line for each class in it, all with this branch's growth.
// `split_miss` is the least that the trials miss by if its children are estimated apart.
pub type Branch {
  pub readonly id: Id,
  pub readonly choice: Choice,
  pub readonly together: List<Line>,
  pub readonly children: List<Branch>,
  pub readonly split_miss: Int,
}
  claim @children.size == 0
    or classes_of(@together) == @children.flat_map(child => classes_of(child.together))
  claim @children.size == 0 or @split_miss == @children.sum(child => least_miss(child))

spec fn least_miss(branch: Branch) -> Int {
  together = branch.together.sum(line => line.miss)
  if branch.children.size == 0 { together } else { min(together, branch.split_miss) }
}

pub fn Branch.new(
  id: Id,
  choice: Choice,
  take together: List<Line>,
  take children: List<Branch>,
) -> Branch {
  proved require children.size == 0
    or classes_of(together) == children.flat_map(child => classes_of(child.together))
  claim result.id == id and result.choice == choice
  claim identical(result.together, together) and identical(result.children, children)

  var split_miss = 0
  for at, child in children {
    invariant split_miss == children[..at].sum(done => least_miss(done))

    split_miss += if child.is_whole(:suggested) {
      miss_of(child.together)
    } else {
      child.split_miss
    }
  }

  Branch { id, choice, together, children, split_miss }
}

// Pooling has to do better than splitting. A tie, as when nothing could be tested, isn't enough.
pub fn Branch.is_better_pooled(self) -> Bool { miss_of(@together) < @split_miss }

// Whether a plan estimates this branch as one, supposing that no pool above has taken it in.
pub fn Branch.is_whole(self, plan: Plan) -> Bool {
  claim result == goes_together(self, plan)

  if @children.is_empty() { return true }
  match (plan, @choice) {
    (:separate, _) | (:chosen, :split) => false
    (:pooled, _) | (:chosen, :pool) => true
    (:suggested, _) | (:chosen, :suggested) => @is_better_pooled()
  }
}

pub spec fn goes_together(branch: Branch, plan: Plan) -> Bool {
  if branch.children.size == 0 or plan == :pooled { return true }
  if plan == :separate { return false }
  if plan == :chosen and branch.choice != :suggested { return branch.choice == :pool }
  branch.together.sum(line => line.miss) < branch.split_miss
}

// The highest branch that's estimated as one takes in all below it.
pub spec fn lines_under(branch: Branch, plan: Plan) -> [Line] {
  if goes_together(branch, plan) { return branch.together }
  branch.children.flat_map(child => lines_under(child, plan))
}

// The lines that make up this branch's estimate under a plan.
pub fn Branch.lines(self, plan: Plan) -> List<Line> {
  // Each class is there once, however the pools above and below each other are set.
  claim classes_of(result) == classes_of(@together)
  claim identical(result, lines_under(self, plan))

  // No way of setting them does better in the trials than the suggestion.
  claim result.sum(line => line.miss) >= least_miss(self)
  claim if plan == :suggested { result.sum(line => line.miss) == least_miss(self) }

  if @is_whole(plan) { return @together }
  var lines = List<Line>()
  for at, child in @children {
    invariant classes_of(lines) == @children[..at].flat_map(done => classes_of(done.together))
    invariant lines.sum(line => line.miss) >= @children[..at].sum(done => least_miss(done))
    invariant plan != :suggested
      or lines.sum(line => line.miss) == @children[..at].sum(done => least_miss(done))

    lines.append(child.lines(plan))
  }

  lines
}
