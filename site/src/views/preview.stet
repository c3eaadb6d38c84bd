// How pasted classes were read and where they'll go, so that a slip is seen before it's saved.
import ../words
import ../rules/book { Book }
import ../rules/grid { grid_of }
import ../rules/growth { Pattern }
import ../rules/intake { Arrival }
import ../rules/names { class_named }
import ../rules/outline { Id }
import ../rules/preview { date_after, doubts_about, paths_after }
import ../rules/projection { date_of, frame_around }
import ./triangle { Triangle }

pub view Preview(arrivals: [Arrival], book: Book, into: Id, this_year: Int) {
  var opened = 0
  live doubts = doubts_about(arrivals, book, into)
  live paths = paths_after(arrivals, book, into)
  live date = date_after(arrivals, book)
  live unfinished = arrivals.filter(it => date_of([it.history]) == this_year).map(it => it.name)

  if not @unfinished.is_empty() {
    verb = if @unfinished.size == 1 { "has" } else { "have" }
    <p class="alert warning">
      "{@unfinished.join(", ")} {verb} figures for {this_year}, which isn't over. {words.counted_whole}"
    </p>
  }
  for at, arrival in arrivals key at {
    is_open = at == min(@opened, arrivals.size - 1)
    replaced = class_named(book, arrival.name)
    <section class="arrival">
      <header>
        <button type="button" class="link" aria-expanded={is_open} on.click={@opened = at}>
          {@paths[at].join(" › ")}
        </button>
        if replaced is some(existing) {
          <span class="badge warning">"replaces {existing.name}"</span>
        } else {
          <span class="badge success">"new"</span>
        }
      </header>
      for doubt in @doubts[at] {
        <p class="alert warning">{doubt}</p>
      }
      for ratio in (replaced?.left_out_ratios() else []) key ratio.cell {
        if arrival.history.ratio_at(ratio.cell) != ratio {
          <p class="alert warning">
            "You left out {words.ratio(ratio)}. It will be put back, since its totals aren't the same."
          </p>
        }
      }
      if is_open
          and @date is some(date)
          and frame_around(arrival.history.reach(date)) is some(frame) {
        <Triangle
          label="How {arrival.name} was read"
          rows={grid_of([arrival.history], frame, Pattern {})}
        />
      }
    </section>
  }
}
