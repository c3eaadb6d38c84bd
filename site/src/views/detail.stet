// The panel for whichever class or pool is selected.
import widgets/tabs
import ../desk
import ../words
import ../rules/outline { Id, Node }
import ../rules/report { Option, Report, better_home, options_for }
import ../rules/study { Study }
import ./estimates_tab { EstimatesTab }
import ./history_tab { HistoryTab }
import ./node_menu { NodeMenu }
import ./trial_tab { TrialTab }
import ./verdict { ClassVerdict, PoolVerdict }

table Tab   | title: Str {
  estimates | "Estimates"
  trial     | "Trial"
  history   | "History"
}

var tab = Tab.estimates

// Brings up the place where a row's judgment is made.
pub action show_history(id: Id) {
  restart if running

  desk.select(id)
  @tab = :history

  // The outline scrolls to its new row, which would push the details down if it came second.
  await next_draw()
  Window.focus("detail")
  Window.scroll_to("detail")
}

pub view Detail(study: Study, node: Node, report: Report) {
  live options: List<Option> = if node is :class(class) {
    options_for(class, study, desk.reports)
  } else {
    []
  }

  // An empty pool has nothing to estimate, but may still have judgment.
  live offered: List<Tab> = if report.pooled.is_empty() { [Tab.history] } else { Tab.all }
  live shown = if @offered.has(@tab) { @tab } else { Tab.history }

  <section id="detail" class="panel detail" tabindex="-1" aria-labelledby="detail-title">
    <header>
      <hgroup>
        <h2 id="detail-title">{report.name}</h2>
        <p class="muted">{description(report)}</p>
      </hgroup>
      <NodeMenu node={node}/>
    </header>
    match report.verdict {
      :of_pool(advice) => <PoolVerdict report={report} advice={advice}/>
      :of_class(fit) => <ClassVerdict report={report} fit={fit} home={better_home(@options)}/>
    }
    <tabs.Tabs
      id="detail-tabs"
      aria-label="Details"
      items={@offered}
      selected={@shown}
      on.select={@tab = value}
    >
      view label(it) { {it.title} }
    </tabs.Tabs>
    <tabs.Panel id="detail-tabs" class="tab-body">
      match @shown {
        :estimates => <EstimatesTab method={study.method} report={report}/>
        :trial => <TrialTab report={report} options={@options}/>
        :history => <HistoryTab key={report.id} method={study.method} node={node}/>
      }
    </tabs.Panel>
  </section>
}

fn description(report: Report) -> Text {
  what = if report.is_pool() { "A pool of {words.classes(report.pooled.size)}" } else { "A class" }
  if report.parent is some(parent) { "{what} in {desk.name_of(parent)}" } else { what }
}
