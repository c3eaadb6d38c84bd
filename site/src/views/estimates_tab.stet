// Where the pooled and separate estimates part, and why.
import ../desk
import ../words
import ../rules/factor { one }
import ../rules/outline { Id }
import ../rules/report { Report }
import ../rules/series { paid_shares, unpaid_columns }
import ../rules/study { Method }
import ./charts { Curve, PaymentCurves, YearBars }

pub view EstimatesTab(method: Method, report: Report) {
  <dl class="figures">
    <div>
      <dt>"Unpaid, separately"</dt><dd class="separate-ink">{words.unpaid(report.separate)}</dd>
    </div>
    <div><dt>"Unpaid, pooled"</dt><dd class="pooled-ink">{words.unpaid(report.pooled)}</dd></div>
    <div><dt>"Difference"</dt><dd>{report.difference().map(words.signed_amount) else "?"}</dd></div>
  </dl>
  <div class="pair">
    <PaymentCurves curves={curves_for(method, report)} final_age={method.frame.final_age}/>
    <YearBars title="Unpaid, by accident year" columns={unpaid_columns(report, method.frame)}/>
  </div>
  <p class="footnote">
    "Pooling gives every class the dashed curve. That steadies a class whose own curve is only noisy, and misleads for one that's really paid at another pace."
    if report.pooled.any(line => method.patterns[line.class].tail() != one) {
      " The curves leave out tails, so they end at 100% at the oldest age."
    }
  </p>
}

// A pool is drawn with what's directly in it, and a class with its pool.
fn curves_for(method: Method, report: Report) -> List<Curve> {
  parts = desk.reports.values().filter(it => {
    if report.is_pool() {
      it.parent == report.id and not it.pooled.is_empty()
    } else {
      it.id == report.id
    }
  })

  pool = report.pooled[0].basis
  parts.map(it => curve(method, it.id, it.name, false))
    + [curve(method, pool, "{desk.name_of(pool)}, pooled", true)]
}

fn curve(method: Method, id: Id, name: Str, is_pool: Bool) -> Curve {
  Curve { name, is_pool, shares: paid_shares(method.patterns[id], method.frame.final_age) }
}
