import widgets/dialog
import widgets/shortcuts
import widgets/toasts
import widgets/tooltips
import ./desk
import ./dialogs
import ./rules/study { Study }
import ./views/detail { Detail }
import ./views/help_dialog { HelpDialog }
import ./views/ledger_panel { LedgerPanel }
import ./views/name_dialog { NewPoolDialog, RenameDialog }
import ./views/outline_panel { OutlinePanel }
import ./views/paste_dialog { PasteDialog }
import ./views/summary { Summary }
import ./views/toolbar { Toolbar }
import ./views/welcome { EmptyBook, ExampleNote }

type Command = undo | redo

const commands = [
  shortcuts.Command { id: Command.undo, label: "Undo", keys: "mod+z" },
  shortcuts.Command { id: Command.redo, label: "Redo", keys: "mod+shift+z" },
]

view Page() {
  var listener = shortcuts.Listener()

  fn press(key: KeyEvent) {
    match @listener.press(key, commands) else return {
      :undo => desk.step_back()
      :redo => desk.step_forward()
    }
  }

  fn paste(pasted: TextEvent) {
    if dialogs.showing is not none or pasted.text.is_blank() { return }
    pasted.prevent_default()
    dialogs.add_pasted(pasted.text)
  }

  <div class="page" on.keydown={press(event)} on.paste={paste(event)}>
    <header class="masthead">
      <hgroup>
        <h1>"Pooling Claims"</h1>
        <p>"Estimate what's unpaid, class by class or together, and test which works."</p>
      </hgroup>
      <Toolbar/>
    </header>
    <main>
      if desk.is_unreadable {
        <p class="alert danger" role="alert">
          "The book that was saved in this browser can't be read, so this is the example."
        </p>
      }
      if not desk.leftovers.invented.is_empty() { <ExampleNote/> }
      if desk.study is some(study) { <Workspace study={study}/> } else { <EmptyBook/> }
    </main>
    <OpenDialog/>
    <dialog.ConfirmDialog/>
    <toasts.ToastList/>
    <tooltips.Tooltips/>
  </div>
}

view Workspace(study: Study) {
  <Summary study={study}/>
  <div class="workspace">
    <OutlinePanel/>
    if desk.selected_node is some(node) and desk.reports.get(node.id()) is some(report) {
      <Detail study={study} node={node} report={report}/>
    }
  </div>
  <LedgerPanel study={study}/>
}

view OpenDialog() {
  showing = dialogs.showing else return

  match showing {
    :paste(draft) => <PasteDialog first={draft}/>
    :rename(id) => <RenameDialog id={id}/>
    :new_pool(parent) => <NewPoolDialog parent={parent}/>
    :help => <HelpDialog/>
  }
}
