// Lemmas about what one arrival does to the book's classes.
part of placement

spec fn is_untouched(other: Arrival, now: [Class], was: [Class]) -> Bool {
  count_named(now, other.name) == count_named(was, other.name) and every id: Id {
    count_holding(now, other, id) == count_holding(was, other, id)
  }
}

proof fn after_replacing(was: [Class], existing: Class, arrival: Arrival) {
  spec now = was.map(class => refilled(class, existing.id, arrival.history))

  require was.count_of(existing) > 0, was.count(class => class.id == existing.id) <= 1
  require are_alike(existing.name, arrival.name)

  claim count_named(now, arrival.name) == count_named(was, arrival.name)
    and count_named(was, arrival.name) > 0
  claim count_holding(now, arrival, existing.id) == 1
  claim every other: Arrival {
    are_alike(arrival.name, other.name) or is_untouched(other, now, was)
  }

  claim every class: Class {
    class.name == existing.name or now.count_of(class) == was.count_of(class)
  }

  prove every class in was { class.id != existing.id or identical(class, existing) }
}

proof fn after_adding(now: [Class], was: [Class], arrival: Arrival, id: Id) {
  spec added = Class { id, name: arrival.name, history: arrival.history }

  require is_permutation(now, was + [added]), count_named(was, arrival.name) == 0

  claim count_named(now, arrival.name) == 1 and count_holding(now, arrival, id) == 1
  claim every other: Arrival {
    are_alike(arrival.name, other.name) or is_untouched(other, now, was)
  }

  claim every class: Class {
    are_alike(arrival.name, class.name) or now.count_of(class) == was.count_of(class)
  }

  prove count_holding(was, arrival, id) == 0
}
