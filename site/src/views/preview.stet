// How pasted classes were read, so that a slip is seen before it reaches the estimate.
import ../rules/book { Book }
import ../rules/grid { grid_of }
import ../rules/growth { Pattern }
import ../rules/intake { Arrival, class_named, doubts_about }
import ../rules/projection { frame_of }
import ./triangle { Triangle }

pub view Preview(arrivals: [Arrival], book: Book) {
  var opened = 0
  live doubts = doubts_about(arrivals, book)

  for at, arrival in arrivals key at {
    is_open = at == min(@opened, arrivals.size - 1)
    <section class="arrival">
      <header>
        <button type="button" class="link" aria-expanded={is_open} on.click={@opened = at}>
          {(arrival.pools + [arrival.name]).join(" › ")}
        </button>
        if class_named(book, arrival.name) is some(existing) {
          <span class="badge warning">"replaces {existing.name}"</span>
        } else {
          <span class="badge success">"new"</span>
        }
      </header>
      for doubt in @doubts[at] {
        <p class="alert warning">{doubt}</p>
      }
      if is_open and frame_of([arrival.history]) is some(frame) {
        <Triangle
          label="How {arrival.name} was read"
          rows={grid_of([arrival.history], frame, Pattern {})}
        />
      }
    </section>
  }
}
