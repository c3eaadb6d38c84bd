// Lemmas that trace a report's lines to the outline's classes.
part of report

spec fn are_among(classes: [Class], study: Study) -> Bool {
  every class in classes {
    any known in classes_in(study.root) { identical(known, class) }
  }
}

proof fn lines_are_from(lines: [Line], classes: [Class], study: Study) {
  require are_lines_for(lines, classes, study.method), are_among(classes, study)
  claim are_from(lines, study)
}
