// Every piece of judgment, for whoever reviews the estimate.
import ../desk
import ../words
import ../rules/factor { plain_factor }
import ../rules/pieces { Piece, pieces_of }
import ../rules/study { Study }
import ./detail

pub view JudgmentList(study: Study) {
  live pieces = pieces_of(study)

  if @pieces.is_empty() { return }
  <section class="judgments" aria-labelledby="judgments-title">
    <h3 id="judgments-title">"Judgment"</h3>
    <ul>
      for at, listed in @pieces key at {
        <li class.is-unused={listed.is_unused}>
          <button class="link" on.click={detail.show_history(listed.row)}>
            {desk.path_of(listed.row)}
          </button>
          " {sentence(listed.piece)} "
          if listed.is_unused { <span class="badge">"unused"</span> }
        </li>
      }
    </ul>
    if @pieces.any(it => it.is_unused) {
      <p class="footnote">
        "An unused factor grows nothing in the final estimate, as when its class is pooled. An unused tail is taken by no class. An unused switch has no step with four ratios to rank."
      </p>
    }
  </section>
}

fn sentence(piece: Piece) -> Text {
  match piece {
    :ratio(ratio) => "leaves out {words.ratio(ratio)}."
    :extremes => "leaves out each step's highest and lowest ratio."
    :factor(age, factor) => "has a chosen factor of {plain_factor(factor)} for step {age}."
    :tail(factor) => "has a tail of {plain_factor(factor)}."
  }
}
