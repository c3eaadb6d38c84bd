// Pasting new classes, or editing one's figures, with a preview of how they were read.
import uploads
import widgets/dialog
import widgets/toasts
import ../desk
import ../dialogs { Draft }
import ../words
import ../rules/book { Book, root_id }
import ../rules/intake { Arrival, arrivals_of, check_unambiguous, revision_of }
import ../rules/outline { Id }
import ../rules/paste { Figures, Pasted, read_paste }
import ../rules/placement { add_arrivals }
import ./preview { Preview }

const sample = """
  Motor > Vans
  2023\t410\t700\t820\t885
  2024\t455\t790\t930
  2025\t470\t805
  2026\t520
  """

type Reading = blank | refused(Text) | ready(List<Arrival>)

fn read_draft(draft: Draft, book: Book, this_year: Int) -> Reading {
  pasted = read_paste(draft.text, draft.figures, this_year) catch problem {
    return :refused("Line {problem.line}: {problem.reason}")
  }

  if pasted.is_empty() { return :blank }
  :ready(arrivals_for(draft, pasted, book) catch problem { return :refused(problem.reason) })
}

fn arrivals_for(draft: Draft, pasted: [Pasted], book: Book) -> List<Arrival> {
  arrivals: List<Arrival> = match draft.edited {
    some(class) => [revision_of(class, pasted, book)]
    none => arrivals_of(pasted, draft.name)
  }

  check_unambiguous(arrivals, book)
  arrivals
}

pub view PasteDialog(first: Draft) {
  var draft = first
  var into = dialogs.nearest_pool()
  var clears_example = true
  var this_year = desk.year_now()

  live offers_clearing = desk.leftovers.is_only_example and first.edited is none
  live starts_afresh = @offers_clearing and @clears_example
  live base = if @starts_afresh { Book() } else { desk.current }
  live reading = read_draft(@draft, @base, @this_year)
  live title = if first.edited is some(class) { "Edit {class.name}" } else { "Add classes" }

  fn save() {
    :ready(arrivals) = @reading else return
    var added = List<Id>()
    (is_fresh, parent) = (@starts_afresh, @into)
    is_saved = desk.change(it => {
      if is_fresh { it = Book() }
      added = add_arrivals(edit it, arrivals, parent)
    })

    if not is_saved { return }
    desk.select(if added is [only] { only } else if is_fresh { root_id } else { parent })
    dialogs.set_aside(Draft { edited: first.edited })
  }

  action load(file: File) {
    restart if running

    @draft.text = await Files.read_text(file) else {
      toasts.show("That file isn't UTF-8 text. Save it as CSV, or copy its cells.", kind: :error)
      return
    }
  }

  <dialog.AlertDialog class="paste-dialog" aria-label={@title} on.close={dialogs.set_aside(@draft)}>
    <h2>{@title}</h2>
    <form on.submit={save()}>
      <div class="halves">
        <div class="fields">
          <label>
            "Payment histories"
            <textarea
              autofocus
              wrap="off"
              spellcheck="false"
              placeholder={sample}
              value={edit @draft.text}
            ></textarea>
          </label>
          <div class="row">
            <select aria-label="What the figures are" value={edit @draft.figures}>
              <option value={Figures.running.name}>"They're running totals"</option>
              <option value={Figures.yearly.name}>"They're each year's payments"</option>
            </select>
            <uploads.FileButton
              accept=".csv,.tsv,.txt"
              multiple={false}
              on.files={for file in value { load(file) }}
            >
              "Read a CSV file"
            </uploads.FileButton>
          </div>
          if @draft.figures == :yearly {
            <p class="footnote">
              "After a missing payment, that accident year's later totals are unknown too."
            </p>
          }
          if first.edited is none {
            <div class="pair-of-fields">
              <label>
                "Name, if the paste has none" <input autocomplete="off" value={edit @draft.name}/>
              </label>
              if not @starts_afresh and desk.study is not none {
                <PoolPicker chosen={edit @into}/>
              }
            </div>
          }
          if @offers_clearing {
            <label>
              <input type="checkbox" checked={edit @clears_example}/>"Clear the example first"
            </label>
          }
        </div>
        <div class="result">
          match @reading {
            :blank => <Instructions/>
            :refused(reason) => {
              <p class="alert danger" role="status">{reason}</p> <Instructions/>
            }
            :ready(arrivals) => <Preview
              arrivals={arrivals}
              book={@base}
              into={@into}
              this_year={@this_year}
            />
          }
        </div>
      </div>
      <footer>
        <button type="button" on.click={dialogs.set_aside(@draft)}>"Cancel"</button>
        <button class="primary" disabled={@reading is not :ready(_)}>
          if @reading is :ready(arrivals) { "Save {words.classes(arrivals.size)}" } else { "Save" }
        </button>
      </footer>
    </form>
  </dialog.AlertDialog>
}

view PoolPicker(edit chosen: Id) {
  <div class="picker">
    <label>
      "Put new classes in"
      <select aria-describedby="picker-hint" value={edit @chosen}>
        for id, report in desk.reports {
          if report.is_pool() { <option value="{id}">{desk.path_of(id)}</option> }
        }
      </select>
    </label>
    <p id="picker-hint" class="footnote">"Only for names that have no pool."</p>
  </div>
}

view Instructions() {
  <ul class="instructions">
    <li>
      "Copy the cells from a spreadsheet. Each row is an accident year, and then what had been paid at the end of its first year, its second, and so on. A row of headings is fine."
    </li>
    <li>
      "For several classes, put each one's name on a line above it. "
      <code>"Motor > Hire > Taxis"</code>
      " is the whole way down from the top of the book, whatever is selected. Pools that are already on that way are used, and the others are made."
    </li>
    <li>
      "A new class whose name has no pool goes in the one under “Put new classes in”, or directly in Whole book if the example is cleared."
    </li>
    <li>
      "A blank, a dash or a ? means that the figure is "
      <strong>"missing"</strong>
      ". A blank won't do at the end of a row, or if only spaces part the figures. Write 0 only if nothing was paid, as before a class began."
    </li>
    <li>
      "Pasting a class's name again replaces its figures. It stays where it is, and makes no pools."
    </li>
    <li>"The preview names each class by where it will be once saved."</li>
  </ul>
}
