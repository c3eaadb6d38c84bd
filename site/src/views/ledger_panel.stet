// The final estimate, with one row for each class.
import fields
import icons { Icon }
import extra/data_table
import ../desk
import ../words
import ../rules/branch { Line, unpaid_of }
import ../rules/ledger { Posting, postings_of }
import ../rules/ledger_csv { csv_of }
import ../rules/outline { Id }
import ../rules/study { Study }
import ./caveats { Caveats }
import ./judgment_list { JudgmentList }

pub view LedgerPanel(study: Study) {
  live postings = postings_of(study)

  fn download() {
    text = csv_of(@postings, study.method.frame, group_of, before: desk.before_judgment)
    Files.download(Files.from_bytes("unpaid-claims.csv", "text/csv", text.bytes))
  }

  <section class="panel ledger" aria-labelledby="ledger-title">
    <header>
      <h2 id="ledger-title">"The final estimate"</h2>
      <button class="ghost small" on.click={download()}>
        <Icon name={icons.download}/>"Download CSV"
      </button>
    </header>
    <Groups lines={@postings.map(it => it.line)}/>
    <div class="parts">
      <Postings postings={@postings}/>
      <div class="notes">
        <JudgmentList study={study}/>
        <Caveats postings={@postings} frame={study.method.frame}/>
      </div>
    </div>
  </section>
}

fn group_of(line: Line) -> Text {
  if line.basis == line.class { "Its own growth" } else { desk.name_of(line.basis) }
}

// A strip that's shared out among the groups, by what each has unpaid.
view Groups(lines: [Line]) {
  <ul class="groups" aria-label="Unpaid, by group">
    for group in lines.chunks_by(line => line.basis) key group[0].basis {
      name = desk.name_of(group[0].basis)
      amount = unpaid_of(group).amount
      if amount > 0 {
        <li
          class.is-pooled={group[0].basis != group[0].class}
          style.flex-grow={amount}
          data-tip="{name}: {words.unpaid(group)}"
        >
          <span><b>{name}</b>{words.unpaid(group)}</span>
        </li>
      }
    }
  </ul>
}

data Row is fields.Fields {
  id: Id,
  name: Text,
  group: Text,
  is_pooled: Bool,
  paid: Int,
  is_paid_short: Bool,
  unpaid: Int,
  shown: Text,
}

fn row_of(posting: Posting) -> Row {
  line = posting.line
  Row {
    id: line.class,
    name: posting.name,
    group: group_of(line),
    is_pooled: line.basis != line.class,
    paid: posting.paid,
    is_paid_short: posting.years_short() > 0,
    unpaid: unpaid_of([line]).amount,
    shown: words.unpaid([line]),
  }
}

view Postings(postings: [Posting]) {
  live rows = postings.map(row_of)
  live columns = [
    data_table.column("name", "Class"),
    data_table.column("group", "Estimated with"),
    data_table.column("paid", "Paid so far"),
    data_table.column("unpaid", "Unpaid"),
  ]
  live table = data_table.table(@rows, row => "{row.id}", @columns, is_paged: false)

  <div class="postings">
    <data_table.Table table={@table} label="Final estimate by class" cards={false} class="tight">
      view cell(row, field) {
        match field {
          "name" => "{row.name}"
          "group" => if row.is_pooled {
            <span class="badge pooled-tag">{row.group}</span>
          } else {
            <span class="separate-ink">{row.group}</span>
          }
          "paid" => "{words.amount(row.paid)}{if row.is_paid_short { " + ?" } else { "" }}"
          else => "{row.shown}"
        }
      }
    </data_table.Table>
    <p class="sum">
      <span>"{words.classes(postings.size)}, each counted once"</span>
      <strong>{words.unpaid(postings.map(it => it.line))}</strong>
    </p>
    if desk.before_judgment is some(lines) {
      <p class="sum muted"><span>"Before judgment"</span><span>{words.unpaid(lines)}</span></p>
    }
  </div>
}
