// The running totals of a class or a pool, the growth that's measured from them, and the
// analyst's judgment of it.
import ../desk
import ../words
import ../rules/factor { plain_factor }
import ../rules/grid { totals_with_tails, triangle_of }
import ../rules/growth { Step }
import ../rules/history { Age }
import ../rules/outline { Node }
import ../rules/study { Method }
import ./factor_field { FactorField }
import ./ratios { Ratios }
import ./tail_field { TailField }
import ./triangle { Triangle, TriangleKey }

pub view HistoryTab(method: Method, node: Node) {
  var refusal: Text? = none
  live pattern = method.patterns[node.id()]
  live rows = triangle_of(node, method)
  live steps = List.filled_by(
    method.frame.final_age - 1,
    at => @pattern.underlying.get(at + 2).map(step => copy step),
  )
  live sources = Set.of(@steps.filter_map(step => source_note(try step)))
  live is_empty = node.classes().is_empty()
  live factors = node.judgment().factors

  <Triangle
    label="Running totals of {node.name()}"
    rows={@rows}
    is_blank={@is_empty}
    with_tails={totals_with_tails(node, method)}
    hidden_from={method.frame.latest_payments - desk.current.trial_count + 1}
  >
    <tr class="growth">
      <th scope="row">"Growth"</th>
      <td></td>
      for at, step in @steps key at { <Growth step={step} is_replaced={@factors.has(at + 2)}/> }
    </tr>
    <tr class="chosen">
      <th scope="row">"Chosen"</th>
      <td></td>
      for age in 2..=method.frame.final_age {
        <td><StepField node={node} age={age} on.refuse={@refusal = value}/></td>
      }
    </tr>
  </Triangle>
  if @refusal is some(reason) { <p class="alert danger" role="alert">{reason}</p> }

  // These were chosen when the book had older ages, and have no column now.
  for age in @factors.keys().filter(it => it > method.frame.final_age).sorted() {
    <div class="lone-field">
      <b>"Step {age}"</b>
      <StepField node={node} age={age} on.refuse={@refusal = value}/>
      <span class="footnote">"It's past the oldest age, so it's unused."</span>
    </div>
  }
  if not @is_empty { <TriangleKey/> }
  <p class="footnote">
    if node is :pool(_) {
      "Each figure is the sum of its classes', and is missing if any of theirs is. "
    }
    "Growth is an age's totals over those of the age before, in the years that have both, less any ratio that's left out. Type a factor under it to replace it, or a blank to go back. The projection goes by these, even if the final estimate uses other growth."
  </p>
  for note in @sources { <p class="footnote source">{note}</p> }
  <TailField node={node} taken={@pattern.taken} final_age={method.frame.final_age}/>
  if node is :class(class) { <Ratios class={class} frame={method.frame}/> }
}

view StepField(node: Node, age: Age, on.refuse: Text?) {
  <FactorField
    label="Step {age} of {node.name()}"
    saved={node.judgment().factors.get(age)}
    on.save={desk.judge(node.id(), it => it.set_factor(age, value))}
    on.refuse={on.refuse(value)}
  />
}

view Growth(step: Step?, is_replaced: Bool) {
  if step is some(known) {
    <td tabindex="0" class.is-replaced={is_replaced} data-tip={workings(known)}>
      "×{known.factor().to_fixed(3)}{source_mark(known)}"
    </td>
  } else {
    <td
      tabindex="0"
      class.is-replaced={is_replaced}
      data-tip="Nothing in the book measures this step."
    >
      "?"
    </td>
  }
}

fn workings(step: Step) -> Text {
  match step.rate {
    :measured(sums) => "{words.amount(sums.to)} ÷ {words.amount(sums.from)}"
    :chosen(factor, row) => "{plain_factor(factor)}, chosen for {desk.name_of(row)}"
  }
}

fn source_mark(step: Step) -> Str {
  if step.lender is not none { return "†" }
  if step.rate is :measured(sums) and sums.source == :members { "*" } else { "" }
}

fn source_note(step: Step) -> Text? {
  match (step.lender, step.rate) {
    (some(pool), :measured(_)) =>
      "† This history can't measure the step, so it's borrowed from {pool}."
    (some(pool), :chosen(_, _)) =>
      "† This history can't measure the step, so it borrows the factor that was chosen for {pool}."
    (none, :measured(sums)) if sums.source == :members =>
      "* The sum has gaps here, so this is measured on the classes that have figures."
    else => none
  }
}
