// Lemmas that match a study's branches with the outline, and its guesses with the trials.
part of study

proof fn same_classes(nodes: [Node], branches: [Branch]) {
  require nodes.size == branches.size
  require every i in 0..nodes.size { classes_of(branches[i].together) == ids_in(nodes[i]) }
  claim nodes.flat_map(node => classes_in(node)).map(class => class.id)
    == branches.flat_map(branch => classes_of(branch.together))

  if nodes.size > 0 {
    same_classes(nodes[..nodes.size - 1], branches[..nodes.size - 1])
  }
}

pub proof fn lines_follow_classes(branch: Branch, node: Node, plan: Plan, method: Method) {
  require is_branch_of(branch, node, method)
  claim is_estimate_of(lines_under(branch, plan), node, plan, method)

  if node is :pool(pool) and not goes_together(branch, plan) {
    prove every at, child in pool.children {
      is_estimate_of(lines_under(branch.children[at], plan), child, plan, method)
    } by {
      lines_follow_classes(branch.children[at], child, plan, method)
    }

    lines_by_child(branch.children, pool.children, plan, method)
  }
}

proof fn lines_by_child(branches: [Branch], nodes: [Node], plan: Plan, method: Method) {
  require branches.size == nodes.size
  require every at, node in nodes {
    are_lines_for(lines_under(branches[at], plan), classes_in(node), method)
  }

  claim are_lines_for(
    branches.flat_map(it => lines_under(it, plan)),
    nodes.flat_map(it => classes_in(it)),
    method,
  )

  if nodes.size > 0 {
    lines_by_child(branches[..nodes.size - 1], nodes[..nodes.size - 1], plan, method)
  }
}

proof fn all_score_alike(trials: [Trial], root: Node, basis: Id, history: History) {
  require all_ids(root).has(basis), every trial in trials { tests_alike(trial, root) }
  claim payments_in(trials.flat_map(trial => trial.guesses(basis, history)))
    == trials.flat_map(trial => payments_to_score(root, trial.year, history))

  if trials.size > 0 {
    all_score_alike(trials[..trials.size - 1], root, basis, history)
  }
}
