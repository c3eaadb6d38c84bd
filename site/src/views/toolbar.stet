import icons { Icon }
import ../desk
import ../dialogs
import ./book_menu { BookMenu }

pub view Toolbar() {
  <div class="row toolbar">
    <button
      class="ghost icon"
      aria-label="Undo"
      data-tip="Undo"
      disabled={not desk.can_undo}
      on.click={desk.step_back()}
    >
      <Icon name={icons.undo_2}/>
    </button>
    <button
      class="ghost icon"
      aria-label="Redo"
      data-tip="Redo"
      disabled={not desk.can_redo}
      on.click={desk.step_forward()}
    >
      <Icon name={icons.redo_2}/>
    </button>
    <button class="ghost" aria-label="How it works" on.click={dialogs.help()}>
      <Icon name={icons.info}/><span class="wide-only">"How it works"</span>
    </button>
    <BookMenu/>
    <button class="primary" on.click={dialogs.add_classes()}>
      <Icon name={icons.clipboard_paste}/>"Paste histories"
    </button>
  </div>
}
