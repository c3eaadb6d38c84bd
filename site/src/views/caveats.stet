import ../desk
import ../words
import ../rules/caveat { Caveat, Concern }
import ../rules/factor { one }
import ../rules/ledger { Posting }
import ../rules/projection { Frame }

pub view Caveats(postings: [Posting], frame: Frame) {
  <aside class="caveats" aria-labelledby="caveats-title">
    <h3 id="caveats-title">"Before you rely on it"</h3>
    <ul>
      for posting in postings key posting.line.class {
        for at, caveat in posting.caveats key at {
          <li
            class="of-class"
            class.leaves-out={caveat is :of_years(:no_figures | :no_growth | :into_tail, _)}
          >
            <strong>{posting.name}</strong>" {sentence(caveat)}"
          </li>
        }
      }
      for entry in desk.current.entries() key entry.node.id() {
        if entry.node.judgment().tail is some(tail) and tail.age != frame.final_age {
          <li class="old-tail">
            <strong>{entry.node.name()}</strong>
            " has a tail that was typed for age {tail.age}, and the oldest age is now {frame.final_age}. The tail hasn't been adjusted, so check it and type it again."
          </li>
        }
      }
      <li class="reach">{reach(postings, frame)}</li>
      <li>
        "A trial is a small sample, and the suggestion is picked with its results in hand. Hide more years to see whether it holds."
      </li>
      if desk.before_judgment is not none {
        <li class="untested">
          if desk.current.top().classes().any(it => it.judgment.leaves_out_extremes) {
            "The trial leaves out highest and lowest ratios too, picked from those that it doesn't hide, but doesn't test other judgment."
          } else {
            "The trial doesn't test your judgment."
          }
          " It ignores chosen factors and tails, and leaving out a ratio after seeing its results can flatter it."
        </li>
      }
    </ul>
  </aside>
}

fn reach(postings: [Posting], frame: Frame) -> Text {
  start = "Claims are grown to age {frame.final_age}"
  untailed = postings.count(it => (it.tail else one) == one)
  if untailed == postings.size {
    "{start}, and no further. Anything that's paid later isn't included, unless you add a tail under History."
  } else if untailed == 0 {
    "{start}, and then by each class's tail."
  } else {
    "{start}, and then by each class's tail. Anything that's paid later isn't included for the {words.classes(untailed)} with none."
  }
}

fn sentence(caveat: Caveat) -> Text {
  match caveat {
    :of_years(concern, years) => about_years(concern, words.runs(years))
    :borrowed(pool, ages) => "borrows its growth at {if ages.size == 1 { "age" } else { "ages" }} {words.runs(ages)} from {pool}."
  }
}

fn about_years(concern: Concern, years: Str) -> Text {
  match concern {
    :no_figures => "has no figures for {years}, which the estimate leaves out. If it had no claims then, enter zeros."
    :no_growth => "can't be estimated for {years}, for lack of usable growth, so that's left out."
    :into_tail => "can't be estimated for {years}, so that's left out. Those claims are past the oldest age, and have paid an unknown part of their tail."
    :stale => "lacks its latest totals for {years}. Older ones are grown, and the payments in between are in neither Paid nor Unpaid."
    :holes => "has gaps in {years}. Growth is measured without them."
    :nothing_paid => "has paid nothing yet for {years}, so chain ladder expects nothing more."
  }
}
