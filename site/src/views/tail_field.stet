// A row's own tail, with the one that it takes and where that comes from.
import ../desk
import ../rules/factor { Factor, one, plain_factor }
import ../rules/growth { TakenTail }
import ../rules/history { Age }
import ../rules/judgment { Tail }
import ../rules/outline { Node }
import ./factor_field { FactorField }

pub view TailField(node: Node, taken: TakenTail?, final_age: Age) {
  var refusal: Text? = none

  fn save(factor: Factor?) {
    desk.judge(node.id(), it => it.tail =
      factor.map(typed => Tail { factor: typed, age: final_age }))
  }

  <div class="lone-field">
    <label for="tail">"Tail"</label>
    <FactorField
      id="tail"
      aria-describedby="tail-taken"
      label="Tail of {node.name()}"
      saved={node.judgment().tail?.factor}
      on.save={save(value)}
      on.refuse={@refusal = value}
    />
    <span id="tail-taken">{origin(node, taken)}</span>
  </div>
  if @refusal is some(reason) { <p class="alert danger" role="alert">{reason}</p> }
  <p class="footnote">
    "A tail is one more factor, for all growth after age {final_age}. "
    if node is :pool(_) {
      "Each class in this pool takes it, pooled or not, unless it has a nearer one."
    } else {
      "A blank takes that of the nearest pool above that has one, and 1 means none."
    }
  </p>
}

fn origin(node: Node, taken: TakenTail?) -> Text {
  found = taken else return "It has no tail."
  source: Text = if found.from == node.id() { "its own" } else { "from {desk.name_of(found.from)}" }
  meaning = if found.tail.factor == one { ", which means none" } else { "" }
  "Its tail is {plain_factor(found.tail.factor)}, {source}{meaning}."
}
