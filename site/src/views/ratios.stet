// A class's ratios, each of which can be left out and put back, and its switch.
import ../desk
import ../words
import ../rules/extremes { Extreme, picks_of }
import ../rules/history { Cell, Ratio }
import ../rules/outline { Class }
import ../rules/projection { Frame }

pub view Ratios(class: Class, frame: Frame) {
  live years = Set.of(class.history.ratios().map(ratio => ratio.cell.year))
  live picks = picks_of(class)
  live is_on = class.judgment.leaves_out_extremes

  <h3>"Ratios"</h3>
  <label>
    <input
      type="checkbox"
      role="switch"
      checked={@is_on}
      on.change={desk.judge(class.id, it => it.leaves_out_extremes = checked)}
    />
    "Leave out highest and lowest"
  </label>
  if @years.is_empty() {
    <p class="footnote">"There are none, since no accident year has two totals in a row."</p>
    return
  }
  <div class="scroller" role="region" aria-label="Ratios of {class.name}" tabindex="0">
    <table class="ratios" class.is-picking={@is_on}>
      <thead>
        <tr>
          <th scope="col">"Step"</th>
          for age in 2..=frame.final_age { <th scope="col">{age}</th> }
        </tr>
      </thead>
      <tbody>
        for year in @years {
          <tr>
            <th scope="row">{year}</th>
            for age in 2..=frame.final_age {
              <td>
                if class.history.ratio_at(Cell { year, age }) is some(ratio) {
                  <RatioButton class={class} ratio={ratio} pick={@picks.get(ratio.cell)}/>
                }
              </td>
            }
          </tr>
        }
      </tbody>
    </table>
  </div>
  <p class="footnote">
    "Each is a total over the one before it. Press one to leave it out of this class's growth and that of every pool above, and again to put it back."
  </p>
  if @is_on {
    <p class="footnote picking">
      if @picks.is_empty() {
        "The switch picks nothing, since no step has four ratios to rank."
      } else {
        "The switch leaves out those marked highest and lowest. Press one to leave it out by hand, and it picks again."
      }
      " It doesn't rank a ratio from zero, or one that's left out by hand."
    </p>
  }
}

view RatioButton(class: Class, ratio: Ratio, pick: Extreme?) {
  live is_left_out = class.judgment.left_out.has(ratio.cell)
  live shown: Text = if ratio.from == 0 {
    "{words.exact_amount(ratio.to)} ÷ 0"
  } else {
    (F64(ratio.to) / F64(ratio.from)).to_fixed(3)
  }

  live picked_as = pick.map(it => ", picked as {it.name}") else ""

  fn toggle() {
    leaves_out = not @is_left_out
    desk.judge(class.id, it => it.set_left_out(ratio.cell, leaves_out))
  }

  <button
    class="plain"
    class.is-picked={pick is not none}
    aria-label="Leave out {words.ratio(ratio)}: {@shown}{@picked_as}"
    aria-pressed={@is_left_out}
    on.click={toggle()}
  >
    if pick is some(extreme) { <small>"{extreme.name} "</small> }
    {@shown}
  </button>
}
