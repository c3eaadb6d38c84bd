// The final estimate, class by class, with what a reader should know before relying on it.
import ./branch { Line, lines_under }
import ./caveat {
  Caveat, are_marks_covered, are_marks_named, are_zeros_known, loans_to, owns_up, year_caveats,
}
import ./factor { Factor }
import ./outline { classes_in }
import ./projection { covers }
import ./study { Study, is_line_for }

// `paid` adds up the latest known total of each accident year. `tail` is the one that it takes.
pub data Posting { name: Text, line: Line, paid: Int, tail: Factor?, caveats: List<Caveat> }

// How many accident years `paid` lacks some payments of.
pub fn Posting.years_short(self) -> Int {
  claim (result > 0) == any caveat in @caveats {
    caveat is :of_years(:no_figures | :stale, years) and years.size > 0
  }

  @caveats.sum(caveat => if caveat is :of_years(:no_figures | :stale, years) {
    years.size
  } else {
    0
  })
}

pub fn postings_of(study: Study) -> List<Posting> {
  // The lines are those of the final estimate, and each is under the class that it came from.
  claim identical(result.map(posting => posting.line), lines_under(study.top, :chosen))
  claim result.size == classes_in(study.root).size
  claim every at, class in classes_in(study.root) {
    result[at].name == class.name
      and is_line_for(result[at].line, class, study.method)
      and result[at].paid == class.history.latest().values().sum(((_, total)) => Int(total))
      and result[at].tail == study.method.patterns.get(class.id)?.taken?.tail.factor
  }

  claim every posting in result { owns_up(posting.caveats, posting.line, study.method.frame) }

  claim every at, class in classes_in(study.root) {
    are_zeros_known(result[at].caveats, class.history, study.method.frame)
      and are_marks_named(result[at].caveats, class.history, study.method.frame)
  }

  (classes, lines) = (study.root.classes(), study.estimate(:chosen))
  List.filled_by(lines.size, at => {
    (history, line) = (classes[at].history, lines[at])
    prove every cell, _ in history.totals { covers(study.method.frame, cell) }
    prove are_marks_covered(history, study.method.frame)
    own = study.method.patterns[line.class]
    Posting {
      name: classes[at].name,
      paid: history.latest().values().sum(((_, total)) => Int(total)),
      tail: own.taken?.tail.factor,
      caveats: year_caveats(history, line, study.method.frame, own.tail())
        + loans_to(history, study.method.patterns[line.basis]),
      line,
    }
  })
}
