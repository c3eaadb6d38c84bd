// The running totals of a class or a pool, and the growth that's measured from them.
import ../desk
import ../words
import ../rules/grid { triangle_of }
import ../rules/growth { Source, Step }
import ../rules/outline { Node }
import ../rules/study { Method }
import ./ratios { Ratios }
import ./triangle { Triangle, TriangleKey }

pub view HistoryTab(method: Method, node: Node) {
  live pattern = method.patterns[node.id()]
  live rows = triangle_of(node, method)
  live steps = List.filled_by(
    method.frame.final_age - 1,
    at => @pattern.steps.get(at + 2).map(step => copy step),
  )
  live sources = Set.of(@steps.filter_map(step => source_note(try step?.source)))

  <Triangle
    label="Running totals of {node.name()}"
    rows={@rows}
    hidden_from={method.frame.latest_payments - desk.current.trial_count + 1}
  >
    <tr class="growth">
      <th scope="row">"Growth"</th>
      <td></td>
      for at, step in @steps key at { <Growth step={step}/> }
    </tr>
  </Triangle>
  <TriangleKey/>
  <p class="footnote">
    if node is :pool(_) {
      "Each figure is the sum of its classes', and is missing if any of theirs is. "
    }
    "Growth is an age's totals over those of the age before, in the years that have both, less any ratio that's left out. The projection uses that growth, even if the final estimate uses another."
  </p>
  for note in @sources { <p class="footnote source">{note}</p> }
  if node is :class(class) { <Ratios class={class} frame={method.frame}/> }
}

view Growth(step: Step?) {
  if step is some(known) {
    <td tabindex="0" data-tip="{words.amount(known.to)} ÷ {words.amount(known.from)}">
      "×{known.factor().to_fixed(3)}{source_mark(known.source)}"
    </td>
  } else {
    <td tabindex="0" data-tip="Nothing in the book measures this step.">"?"</td>
  }
}

table source_mark(source: Source) -> Str {
  :own         => ""
  :members     => "*"
  :borrowed(_) => "†"
}

fn source_note(source: Source) -> Text? {
  match source {
    :own => none
    :members => "* The sum has gaps here, so this is measured on the classes that have figures."
    :borrowed(pool) => "† This history can't measure the step, so it's borrowed from {pool}."
  }
}
