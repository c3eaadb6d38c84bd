// A class's ratios, each of which can be left out and put back.
import ../desk
import ../words
import ../rules/history { Cell, Ratio }
import ../rules/outline { Class }
import ../rules/projection { Frame }

pub view Ratios(class: Class, frame: Frame) {
  live years = Set.of(class.history.ratios().map(ratio => ratio.cell.year))

  <h3>"Ratios"</h3>
  if @years.is_empty() {
    <p class="footnote">"There are none, since no accident year has two totals in a row."</p>
    return
  }
  <div class="scroller" role="region" aria-label="Ratios of {class.name}" tabindex="0">
    <table class="ratios">
      <thead>
        <tr>
          <th scope="col">"Step"</th>
          for age in 2..=frame.final_age { <th scope="col">{age}</th> }
        </tr>
      </thead>
      <tbody>
        for year in @years {
          <tr>
            <th scope="row">{year}</th>
            for age in 2..=frame.final_age {
              <td>
                if class.history.ratio_at(Cell { year, age }) is some(ratio) {
                  <RatioButton class={class} ratio={ratio}/>
                }
              </td>
            }
          </tr>
        }
      </tbody>
    </table>
  </div>
  <p class="footnote">
    "Each is a total over the one before it. Press one to leave it out of this class's growth and that of every pool above, and again to put it back."
  </p>
}

view RatioButton(class: Class, ratio: Ratio) {
  live is_left_out = class.judgment.left_out.has(ratio.cell)
  live shown: Text = if ratio.from == 0 {
    "{words.exact_amount(ratio.to)} ÷ 0"
  } else {
    (F64(ratio.to) / F64(ratio.from)).to_fixed(3)
  }

  fn toggle() {
    leaves_out = not @is_left_out
    desk.judge(class.id, it => it.set_left_out(ratio.cell, leaves_out))
  }

  <button
    class="plain"
    aria-label="Leave out {words.ratio(ratio)}: {@shown}"
    aria-pressed={@is_left_out}
    on.click={toggle()}
  >
    {@shown}
  </button>
}
