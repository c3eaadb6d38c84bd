import ../rules/grid { Entry, GridRow }
import ../rules/money { shown_amount }

// Known figures from `hidden_from` on are marked as the trial's. `children` are rows for the foot.
// `with_tails`, unless it's empty, has one more figure for each row. One that `is_blank` shows just
// its ages and its foot.
pub view Triangle(
  label: Str,
  rows: [GridRow],
  hidden_from: Int? = none,
  with_tails: [Int?] = [],
  is_blank: Bool = false,
  children: view(),
) {
  // Pasted figures aren't rounded, so that a pool's can be seen to add up.
  live shows_cents =
    rows.any(row => row.entries.any(((_, entry)) => entry is :known(total) and total % 100 != 0))

  <div class="scroller" role="region" aria-label={label} tabindex="0">
    <table class="triangle">
      <thead>
        <tr>
          <th scope="col">"Age"</th>
          for column in 0..(rows.first()?.entries.size else 0) { <th scope="col">{column + 1}</th> }
          if not with_tails.is_empty() { <th scope="col">"With tail"</th> }
        </tr>
      </thead>
      <tbody hidden={is_blank}>
        for at, row in rows key row.year {
          <tr>
            <th scope="row">{row.year}</th>
            for (cell, entry) in row.entries key cell.age {
              is_hidden = hidden_from is some(year) and cell.paid_in() >= year
              <Figure entry={entry} is_hidden={is_hidden} shows_cents={@shows_cents}/>
            }
            if not with_tails.is_empty() {
              <td class="projected">
                {with_tails[at].map(it => shown_amount(it, @shows_cents)) else "?"}
              </td>
            }
          </tr>
        }
      </tbody>
      <tfoot>children()</tfoot>
    </table>
  </div>
}

view Figure(entry: Entry, is_hidden: Bool, shows_cents: Bool) {
  match entry {
    :known(total) => <td class="known" class.held-back={is_hidden}>
      {shown_amount(total, shows_cents)}
    </td>
    :projected(total) => <td class="projected">{shown_amount(total, shows_cents)}</td>
    :missing => <td class="missing">"?"</td>
    :future => <td></td>
  }
}

pub view TriangleKey() {
  <ul class="key">
    <li><i class="known"></i>"Known"</li>
    <li><i class="held-back"></i>"Hidden in the trial"</li>
    <li><i class="missing"></i>"Missing"</li>
    <li class="projected">"Projected"</li>
  </ul>
}
