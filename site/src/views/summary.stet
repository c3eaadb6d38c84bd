// The final estimate, beside the three ways of grouping the whole book.
import ../desk
import ../words
import ../rules/branch { Plan, hidden_paid, miss_of }
import ../rules/outline { Choice }
import ../rules/report { share }
import ../rules/study { Study, TrialCount }

table Preset | title: Str               | plan: Plan | choice: Choice {
  separate   | "Every class separately" | :separate  | :split
  suggested  | "As the trial suggests"  | :suggested | :suggested
  pooled     | "Everything pooled"      | :pooled    | :pool
}

pub view Summary(study: Study) {
  live lines = study.estimate(:chosen)
  live groups = @lines.chunks_by(line => line.basis).size
  live is_own_grouping = Preset.all.all(preset => study.estimate(preset.plan) != @lines)
  live short_classes = @lines.count(line => line.unpaid.has(none))
  live short_years = study.method.frame.years()
    .count(year => @lines.any(line => line.unpaid[year - study.method.frame.first_year] is none))

  <section class="summary" aria-label="Summary">
    <div class="final">
      <h2>"Estimated unpaid claims"</h2>
      <p class="total" role="status">{words.unpaid(@lines)}</p>
      if study.method.frame.latest_payments == desk.this_year {
        <p class="unfinished">"{desk.this_year} isn't over. {words.counted_whole}"</p>
      }
      if desk.before_judgment is some(lines) {
        <p class="before"><b>{words.unpaid(lines)}</b>" before judgment"</p>
      }
      <p class="about">
        "{words.classes(@lines.size)} in {@groups.with_noun("group", "groups")}, at the end of {study.method.frame.latest_payments}."
        if @short_years > 0 {
          " The ? is {@short_years.with_noun("accident year", "accident years")} that can't be estimated"
          if @short_classes > 1 { ", in {@short_classes} classes." } else { "." }
        }
      </p>
      if @is_own_grouping and @lines.any(line => not line.guesses.is_empty()) {
        <p class="about own-miss">
          "Your own grouping missed by {words.amount(miss_of(@lines))} in the trial."
        </p>
      }
    </div>
    <div class="presets">
      for preset in Preset.all { <PresetCard study={study} preset={preset}/> }
    </div>
    <p class="trial-note"><TrialPicker/></p>
  </section>
}

view PresetCard(study: Study, preset: Preset) {
  live lines = study.estimate(preset.plan)
  live worst = max(miss_of(study.estimate(:separate)), miss_of(study.estimate(:pooled)))
  live is_in_use = desk.reports.all((_, it) => not it.is_pool() or it.choice == preset.choice)

  <button
    class="plain preset preset-{preset.name}"
    aria-pressed={@is_in_use}
    on.click={desk.change(it => it.choose_everywhere(preset.choice))}
  >
    <span class="title">{preset.title}</span>
    <span class="amount">{words.unpaid(@lines)}</span>
    <span class="meter">
      <span style.width="{(share(miss_of(@lines), @worst) else 0.0) * 100.0}%"></span>
    </span>
    <span class="miss">
      if @lines.all(line => line.guesses.is_empty()) {
        "Too little history for a trial"
      } else {
        "Trial missed by {words.amount(miss_of(@lines))}"
        if share(miss_of(@lines), hidden_paid(@lines)) is some(part) { " ({words.percent(part)})" }
      }
    </span>
  </button>
}

view TrialPicker() {
  fn hide(count: TrialCount) { desk.change(it => it.trial_count = count) }

  <label>
    <span>"The trial hides the payments of"</span>
    <select value={desk.current.trial_count} on.change={hide(value)}>
      <option value="1">"the latest year"</option>
      <option value="2">"each of the last 2 years"</option>
      <option value="3">"each of the last 3 years"</option>
    </select>
  </label>
  <span>"and predicts them from the years before. A smaller miss is better."</span>
}
