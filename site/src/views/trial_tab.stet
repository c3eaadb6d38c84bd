// The trial's predictions, beside the payments that it hid.
import fields
import extra/data_table
import ../desk
import ../words
import ../rules/branch { hidden_paid, miss_of }
import ../rules/outline { Id }
import ../rules/report { Fit, Option, Report, fit_of }
import ../rules/series { trial_columns }
import ./charts { YearBars }

pub view TrialTab(report: Report, options: [Option]) {
  live columns = trial_columns(report)
  live has_best_split = report.is_pool() and report.split_miss != miss_of(report.separate)

  if @columns.is_empty() {
    <p class="empty">
      "There's nothing to test. A trial needs a total from just before {words.hidden_years()}, the payments that followed it, and an earlier accident year to measure that growth by."
    </p>
  } else {
    <dl class="figures">
      <div><dt>"Hidden and tested"</dt><dd>{words.amount(hidden_paid(report.separate))}</dd></div>
      <div>
        <dt>"Missed, separately"</dt>
        <dd class="separate-ink">{words.amount(miss_of(report.separate))}</dd>
      </div>
      <div>
        <dt>"Missed, pooled"</dt><dd class="pooled-ink">{words.amount(miss_of(report.pooled))}</dd>
      </div>
      if @has_best_split {
        <div><dt>"Missed, best split"</dt><dd>{words.amount(report.split_miss)}</dd></div>
      }
    </dl>
    <div class="pair">
      <YearBars title="Predicted for {words.hidden_years()}, by accident year" columns={@columns}/>
      if report.is_pool() { <ClassFits report={report}/> } else { <PoolFits options={options}/> }
    </div>
    <p class="footnote">
      "A miss adds up the errors of each class in each accident year, so highs don't cancel lows, as they can in the chart."
      if @has_best_split {
        " The best split pools some of the parts. It's picked once their misses are known, which flatters it."
      }
    </p>
  }
}

data ClassFit is fields.Fields { id: Id, name: Text, separate: Int, pooled: Int, fit: Fit }

view ClassFits(report: Report) {
  live rows = List.filled_by(report.pooled.size, at => {
    (alone, pooled) = (report.separate[at], report.pooled[at])
    ClassFit {
      id: alone.class,
      name: desk.name_of(alone.class),
      separate: alone.miss,
      pooled: pooled.miss,
      fit: fit_of(alone, pooled),
    }
  })

  live columns = [
    data_table.column("name", "Class"),
    data_table.column("separate", "Alone"),
    data_table.column("pooled", "Pooled"),
    data_table.column("fit", "Fit", sortable: false),
  ]
  live table = data_table.table(@rows, row => "{row.id}", @columns, is_paged: false)

  <div class="fits">
    <h3>"How far each class was missed"</h3>
    <data_table.Table table={@table} label="Misses by class" cards={false} class="tight">
      view cell(row, field) {
        match field {
          "name" => <button class="link" on.click={desk.select(row.id)}>{row.name}</button>
          "separate" => if row.fit != :untested { {words.amount(row.separate)} }
          "pooled" => if row.fit != :untested { {words.amount(row.pooled)} }
          else => <FitTag fit={row.fit}/>
        }
      }
    </data_table.Table>
  </div>
}

data PoolFit is fields.Fields { id: Id, name: Text, unpaid: Text, miss: Int, fit: Fit }

view PoolFits(options: [Option]) {
  live rows = options.map(it => PoolFit {
    id: it.pool,
    name: it.name,
    unpaid: words.unpaid([it.line]),
    miss: it.line.miss,
    fit: it.fit,
  })

  live columns = [
    data_table.column("name", "Pool"),
    data_table.column("unpaid", "Unpaid", sortable: false, numeric: true),
    data_table.column("miss", "Miss"),
    data_table.column("fit", "Fit", sortable: false),
  ]
  live table =
    data_table.table(@rows, row => "{row.id}", @columns, default_sort: "miss", is_paged: false)

  <div class="fits">
    <h3>"With each pool's growth, as it stands"</h3>
    <data_table.Table table={@table} label="Misses by pool" cards={false} class="tight">
      view cell(row, field) {
        match field {
          "name" => <button class="link" on.click={desk.select(row.id)}>{row.name}</button>
          "unpaid" => "{row.unpaid}"
          "miss" => "{words.amount(row.miss)}"
          else => <FitTag fit={row.fit}/>
        }
      }
    </data_table.Table>
  </div>
}

view FitTag(fit: Fit) {
  match fit {
    :helped => <span class="badge pooled-tag">"gains"</span>
    :neutral => <span class="muted">"no gain"</span>
    :poor => <span class="badge danger">"bad"</span>
    :erratic => <span class="badge">"erratic"</span>
    :untested => <span class="muted">"untested"</span>
  }
}
