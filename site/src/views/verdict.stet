// What the trial says about the selected class or pool, and what can be done about it.
import ../desk
import ../words
import ../rules/branch { miss_of }
import ../rules/outline { Choice }
import ../rules/report { Advice, Fit, Option, Report }

table choice_label(choice: Choice) -> Str {
  :suggested => "Follow the trial"
  :pool      => "Pool"
  :split     => "Split"
}

pub view PoolVerdict(report: Report, advice: Advice) {
  live misfits =
    desk.reports.values().filter(it => it.parent == report.id and it.verdict == :of_class(:poor))

  <div class="verdict" class.for-pooling={advice == :pool} class.for-splitting={advice == :split}>
    <p><strong>{pool_headline(advice)}</strong>" {pool_reason(report, advice)}"</p>
    if not @misfits.is_empty() {
      <p class="misfits">
        "Fitting badly:"
        for misfit in @misfits key misfit.id {
          <button class="link" on.click={desk.select(misfit.id)}>{misfit.name}</button>
        }
      </p>
    }
  </div>
  <div class="row choice">
    <div class="segmented" role="group" aria-label="How to estimate {report.name}">
      for choice in Choice.all {
        <button
          aria-pressed={report.choice == choice}
          on.click={desk.change(it => it.choose(report.id, choice))}
        >
          {choice_label(choice)}
        </button>
      }
    </div>
    <p class="muted effect">{effect(report)}</p>
  </div>
}

table pool_headline(advice: Advice) -> Str {
  :pool     => "The trial suggests pooling."
  :split    => "The trial suggests splitting."
  :untested => "This pool can't be tested."
  :trivial  => "There's nothing to pool yet."
}

fn pool_reason(report: Report, advice: Advice) -> Text {
  (pooled, split) = (words.amount(miss_of(report.pooled)), words.amount(report.split_miss))
  caution = if report.is_close_call() { " That's a close call." } else { "" }
  match advice {
    :pool | :split => "Predicting {words.hidden_years()}, it missed by {pooled} as one pool, and by {split} when split.{caution}"
    :untested =>
      "With {words.hidden_years()} hidden, its histories leave nothing to predict and check."
    :trivial => "A pool needs at least two classes."
  }
}

fn effect(report: Report) -> Text {
  if report.pooled.is_empty() { return "" }
  if report.taken_by is some(above) {
    return "This has no effect while {desk.name_of(above)} is pooled."
  }

  if report.is_whole {
    "Its classes share one growth pattern."
  } else {
    "Its parts are estimated apart."
  }
}

pub view ClassVerdict(report: Report, fit: Fit, home: Option?) {
  live pool = desk.name_of(report.pooled[0].basis)

  <div class="verdict" class.for-pooling={fit == :helped} class.is-poor={fit == :poor}>
    <p><strong>{class_headline(fit, @pool)}</strong>" {class_reason(report, fit)}"</p>
    if fit == :poor and home is some(better) {
      <p class="row home">
        <span>
          "The growth of {better.name} would have missed by only {words.amount(better.line.miss)}."
        </span>
        <button class="small" on.click={desk.move(report.id, better.pool)}>
          "Move to {better.name}"
        </button>
      </p>
    }
  </div>
  <p class="muted effect">
    if report.taken_by is some(above) {
      "The final estimate pools it with the rest of {desk.name_of(above)}."
    } else {
      "The final estimate takes it separately."
    }
  </p>
}

fn class_headline(fit: Fit, pool: Str) -> Text {
  match fit {
    :helped => "It gains from being in {pool}."
    :neutral => "It gains nothing from being in {pool}."
    :poor => "It fits badly in {pool}."
    :erratic => "It's hard to predict either way."
    :untested => "This class can't be tested."
  }
}

fn class_reason(report: Report, fit: Fit) -> Text {
  years = words.hidden_years()
  if fit == :untested {
    return "With {years} hidden, its history leaves nothing to predict and check."
  }

  (alone, pooled) = (words.amount(miss_of(report.separate)), words.amount(miss_of(report.pooled)))
  "Predicting {years}, the pool's growth missed by {pooled}, and its own by {alone}."
}
