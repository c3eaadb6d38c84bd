// The outline, with each level's two estimates side by side.
import icons { Icon }
import extra/tree_view
import extra/tree_view/movable
import extra/viewers/trees
import ../desk
import ../dialogs
import ../words
import ../rules/book { root_id }
import ../rules/outline { Id }
import ../rules/report { Report }

// A gap of this share or more fills its half of the bar.
const widest_gap = 0.4

pub view OutlinePanel() {
  live items = trees.from_records(
    desk.reports.values(),
    it => trees.Item { id: "{it.id}", label: it.name, is_branch: it.is_pool(), starts_open: true },
    it => it.parent.map(id => "{id}"),
  )
  live tree = tree_view.tree(
    @items,
    selected: "{desk.selected}",
    selects_branches: true,
    on.select: show(id_in(value)),
  )

  live judged = Set.of(
    desk.current.entries().filter(it => not it.node.judgment().is_empty()).map(it => it.node.id())
  )

  // The columns line up across rows, so they're all as wide as the longest figure.
  live digits = desk.reports
      .map((_, it) => max(words.unpaid(it.separate).size, words.unpaid(it.pooled).size))
      .max()
    else 0

  <section
    class="panel outline"
    class.has-long-figures={@digits > 8}
    style.--digits={@digits}
    aria-labelledby="outline-title"
  >
    <header>
      <h2 id="outline-title">"Outline"</h2>
      <button class="ghost small" on.click={dialogs.new_pool(root_id)}>
        <Icon name={icons.folder_plus}/>"New pool"
      </button>
    </header>
    <div class="heads entry" aria-hidden="true">
      <span class="when-wide">"Unpaid, if estimated…"</span>
      <span class="amounts when-wide">
        <span class="figure separate-ink">"Separately"</span>
        <span class="figure pooled-ink">"Pooled"</span>
        <span class="gap">"Difference"</span>
      </span>
      <span class="when-narrow">"Pooled against separate"</span>
    </div>
    <movable.Movable tree={@tree} label="Classes and pools" class="tree" on.move={make(value)}>
      view text(row) {
        if desk.reports.get(id_in(row.id)) is some(report) {
          <Entry report={report} is_judged={@judged.has(report.id)}/>
        }
      }
    </movable.Movable>
    <p class="footnote">
      "Drag a row to nest it elsewhere. A class's pooled figure uses the growth of the pool that it's directly in."
    </p>
  </section>
}

// On a narrow screen the details are below the outline, where they'd change unseen.
fn show(id: Id) {
  desk.select(id)
  if Window.matches_media("(width < 70rem)") { Window.scroll_into_view("detail-title") }
}

// A row that's dropped outside the whole book goes to the top level inside it.
fn make(move: movable.Move) {
  parent = move.parent.map(id => id_in(id)) else root_id
  desk.move(id_in(move.id), parent, before: move.before.map(id => id_in(id)))
}

fn id_in(text: Str) -> Id { Id(text.to_int() else panic("the tree's ids are numbers")) }

view Entry(report: Report, is_judged: Bool) {
  <span class="entry" class.is-pool={report.is_pool()} data-entry={report.id}>
    <span class="title">
      <span class="name" title={report.name}>{report.name}</span>
      <Tag report={report}/> if report.is_overruled() {
        <span
          class="overruled"
          role="img"
          aria-label="against the trial's advice"
          data-tip="This goes against the trial's advice."
        >
          <Icon name={icons.triangle_alert}/>
        </span>
      }
      if is_judged {
        <span
          class="judged"
          role="img"
          aria-label="has judgment"
          data-tip="This row has judgment, under History."
        >
          <Icon name={icons.pen_line}/>
        </span>
      }
    </span>
    if not report.pooled.is_empty() {
      <span class="amounts">
        <span class="figure">
          <span class="sr-only">"separately "</span>{words.unpaid(report.separate)}
        </span>
        <span class="figure">
          <span class="sr-only">"pooled "</span>{words.unpaid(report.pooled)}
        </span>
        <Gap gap={report.gap()}/>
      </span>
    }
  </span>
}

view Tag(report: Report) {
  match report.verdict {
    :of_class(:poor) => <span class="badge danger">"fits badly"</span>
    :of_class(:erratic) => <span class="badge">"erratic"</span>
    :of_class(_) => {}
    :of_pool(_) if report.pooled.is_empty() => <span class="badge">"empty"</span>
    :of_pool(_) if report.taken_by is not none => {}
    :of_pool(_) if report.is_whole => <span class="badge pooled-tag">"pooled"</span>
    :of_pool(_) => <span class="badge separate-tag">"split"</span>
  }
}

view Gap(gap: F64?) {
  <span class="gap">
    if gap is some(share) {
      <span class="track" aria-hidden="true">
        <span
          class="bar"
          class.is-below={share < 0.0}
          style.width="{min(share.abs() / widest_gap, 1.0) * 50.0}%"
        ></span>
      </span>
      <span class="figure">{words.signed_percent(share)}</span>
    }
  </span>
}
