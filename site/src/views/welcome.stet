// What the page says while the book is empty, or still has some of the example's figures.
import ../desk
import ../dialogs
import ./book_menu { load_example }

pub view ExampleNote() {
  live is_misfiled =
    desk.reports.any((_, it) => it.name == "Landlords" and it.verdict == :of_class(:poor))

  <p class="example-note">
    <span class="badge warning">"Example"</span>
    <span>
      if desk.leftovers.is_only_example {
        "These figures are invented. "
        if @is_misfiled {
          "Landlords is in the wrong pool: move it, and watch the advice change."
        } else {
          "Paste your own histories to replace them."
        }
      } else {
        count = desk.leftovers.invented.size.with_noun("class has", "classes have")
        names = desk.leftovers.invented.join(", ")
        "{count} invented figures, which are in the estimate: {names}."
      }
    </span>
  </p>
}

pub view EmptyBook() {
  <section class="panel empty-book">
    <svg viewBox="0 0 130 70" width="182" aria-hidden="true">
      for row in 0..5 {
        for column in 0..5 {
          <rect
            x={column * 26 + 1}
            y={row * 14 + 1}
            width="23"
            height="11"
            rx="2"
            class.known={row + column < 4}
            class.latest={row + column == 4}
          />
        }
      }
    </svg>
    <h2>"No classes yet"</h2>
    <p>
      "Copy a class's payment history from your spreadsheet, and paste it anywhere on this page. It stays in this browser."
    </p>
    <div class="row">
      <button on.click={dialogs.add_classes()}>"Add the first class"</button>
      <button class="ghost" on.click={load_example()}>"See the example"</button>
    </div>
  </section>
}
