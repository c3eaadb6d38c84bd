// How pasted classes were read and where they'll go, so that a slip is seen before it's saved.
import ../words
import ../rules/book { Book }
import ../rules/grid { grid_of }
import ../rules/growth { no_growth }
import ../rules/intake { Arrival }
import ../rules/outline { Id }
import ../rules/preview { Warning, outcome_of }
import ../rules/projection { frame_around }
import ./triangle { Triangle }

pub view Preview(arrivals: [Arrival], book: Book, into: Id, this_year: Int) {
  var opened = 0
  live outcome = outcome_of(arrivals, book, into, this_year)

  if not @outcome.unfinished.is_empty() {
    verb = if @outcome.unfinished.size == 1 { "has" } else { "have" }
    <p class="alert warning">
      "{@outcome.unfinished.join(", ")} {verb} figures for {this_year}, which isn't over. {words.counted_whole}"
    </p>
  }
  for at, arrival in arrivals key at {
    is_open = at == min(@opened, arrivals.size - 1)
    landing = @outcome.landings[at]
    <section class="arrival">
      <header>
        <button type="button" class="link" aria-expanded={is_open} on.click={@opened = at}>
          {landing.path}
        </button>
        if landing.replaces is some(name) {
          <span class="badge warning">"replaces {name}"</span>
        } else {
          <span class="badge success">"new"</span>
        }
      </header>
      for place, warning in landing.warnings key place {
        <p class="alert warning">{sentence(warning)}</p>
      }
      if is_open
          and @outcome.date is some(date)
          and frame_around(arrival.history.reach(date)) is some(frame) {
        <Triangle
          label="How {arrival.name} was read"
          rows={grid_of([arrival.history], frame, no_growth)}
        />
      }
    </section>
  }
}

const counted_twice = "so these claims may be counted twice"

fn sentence(warning: Warning) -> Text {
  match warning {
    :other_pools(name, saved, named) => "The saved {name} is in {saved}, but this one names {named}. Saving replaces its figures, and leaves it in {saved}. A different name keeps both classes."
    :drops_to_zero => "A running total drops to 0. If that figure isn't known, leave it blank."
    :mostly_falls =>
      "Most of these totals fall. Are they each year's payments, and not running totals?"
    :twin_of(name) => "{name} has the very same figures, {counted_twice}."
    :spelled_out(name) => "This won't replace the class that's called “{name}”, {counted_twice}. Rename or delete that one."
    :total_of(pool) => "This equals the sum of {pool}'s other classes, {counted_twice}."
    :put_back(ratio) =>
      "You left out {words.ratio(ratio)}. It will be put back, since its totals aren't the same."
  }
}
