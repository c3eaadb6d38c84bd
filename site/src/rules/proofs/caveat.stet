// Lemmas that go from the concerns that each year raises to what the caveats promise.
part of caveat

// The caveats name just the frame's years that raise each concern.
spec fn tell_of(caveats: [Caveat], facts: Facts) -> Bool {
  (every caveat in caveats {
    if caveat is :of_years(concern, years) {
      every year in years { is_raised(concern, year, facts) }
    }
  })
    and every concern: Concern {
      every year: Year {
        if is_raised(concern, year, facts) { is_named(concern, year, caveats) }
      }
    }
}

spec fn is_raised(concern: Concern, year: Year, facts: Facts) -> Bool {
  facts.frame.first_year <= year <= facts.frame.last_year() and facts.raises(year, concern)
}

spec fn is_named(concern: Concern, year: Year, caveats: [Caveat]) -> Bool {
  any caveat in caveats {
    caveat is :of_years(found, years) and found == concern and years.has(year)
  }
}

proof fn zeros_are_known(caveats: [Caveat], facts: Facts) {
  require tell_of(caveats, facts)
  claim if every cell, _ in facts.history.totals { covers(facts.frame, cell) } {
    are_zeros_known(caveats, facts.history, facts.frame)
  }
}

proof fn marks_are_named(caveats: [Caveat], facts: Facts) {
  require tell_of(caveats, facts)
  claim if are_marks_covered(facts.history, facts.frame) {
    are_marks_named(caveats, facts.history, facts.frame)
  }
}
