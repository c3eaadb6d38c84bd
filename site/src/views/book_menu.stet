// What can be done with the book as a whole.
import icons { Icon }
import uploads
import widgets/dialog
import widgets/floating
import widgets/menus
import widgets/toasts
import ../desk
import ../rules/book { Book, root_id }
import ../rules/example { example_book }

const warning = "This browser keeps one book, and Undo can only bring yours back until the page is reloaded or closed. To keep it, cancel and use Save to a file."

action switch_to(next: Book, news: Text) {
  queue if running

  has_own_work = not desk.leftovers.is_only_example and desk.study is not none
  if has_own_work {
    is_agreed = await dialog.confirm(
      "Replace your book?",
      detail: warning,
      accept: "Replace",
      is_destructive: true,
    )
    if not is_agreed { return }
  }

  if not desk.change(it => it = next) { return }
  desk.select(root_id)
  toasts.show("{news} Undo brings back what you had.")
}

pub fn load_example() { switch_to(example_book, "This is the example.") }

fn save_file() {
  Files.download(
    Files.from_bytes("book.json", "application/json", desk.write_book(desk.current).bytes)
  )
}

action open_file(file: File) {
  queue if running

  text = await Files.read_text(file) else ""
  if desk.read_book(text) is some(found) {
    switch_to(found, "Opened {Files.name(file)}.")
  } else {
    toasts.show(
      "That isn't a book saved from this page. For a CSV file, use Paste histories.",
      kind: :error,
    )
  }
}

pub view BookMenu() {
  <menus.Popover
    class="ghost"
    popup_label="Book"
    popup_class="book-popup"
    placement={floating.Placement { align: :end }}
  >
    view label() { "Book" <Icon name={icons.chevron_down}/> }
    <div class="book-actions">
      <button
        class="ghost"
        on.click={
          menus.close_popover()
          save_file()
        }
      >
        <Icon name={icons.save}/>"Save to a file"
      </button>
      <uploads.FileButton
        class="ghost"
        accept=".json"
        multiple={false}
        on.files={
          menus.close_popover()
          for file in value { open_file(file) }
        }
      >
        <Icon name={icons.folder_open}/>"Open a saved file"
      </uploads.FileButton>
      <button
        class="ghost"
        on.click={
          menus.close_popover()
          load_example()
        }
      >
        <Icon name={icons.flask_conical}/>"Load the example"
      </button>
      <button
        class="ghost"
        on.click={
          menus.close_popover()
          switch_to(Book(), "The book is empty.")
        }
      >
        <Icon name={icons.file}/>"Start an empty book"
      </button>
    </div>
  </menus.Popover>
}
