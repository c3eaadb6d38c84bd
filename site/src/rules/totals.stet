// Spotting a pool's total that's been pasted as if it were a class.
import ./book { Book }
import ./history { History }
import ./outline { Id }

// A pool's history, and the classes that it's the sum of.
pub type PoolSum { pub readonly name: Text, classes: Set<Id>, history: History }

// From the top of the outline down.
pub fn pool_sums(book: Book) -> List<PoolSum> {
  book.entries().filter(it => it.node is :pool(_)).map(it => PoolSum {
    name: it.node.name(),
    classes: Set.of(it.node.classes().map(class => class.id)),
    history: it.node.history(),
  })
}

// Whether the pool's other classes add up to this one, at every figure that both have. The class
// is one of the book's, but needn't be in this pool.
pub fn PoolSum.is_repeated_by(self, class: Id, history: History) -> Bool {
  is_inside = @classes.has(class)
  other_classes = if is_inside { @classes.size - 1 } else { @classes.size }
  if other_classes < 2 { return false }

  var matches = 0
  for cell, total in history.totals {
    sum = @history.at(cell) else continue
    of_others = if is_inside { Int(sum) - total } else { Int(sum) }
    if of_others != total { return false }
    if total != 0 { matches += 1 }
  }

  matches >= 3
}
