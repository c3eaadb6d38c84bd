import widgets/shortcuts
import widgets/toasts
import widgets/tooltips
import ./desk
import ./views/detail { Detail }
import ./views/outline_panel { OutlinePanel }
import ./views/summary { Summary }
import ./views/toolbar { Toolbar }

type Command = undo | redo

const commands = [
  shortcuts.Command { id: Command.undo, label: "Undo", keys: "mod+z" },
  shortcuts.Command { id: Command.redo, label: "Redo", keys: "mod+shift+z" },
]

view Page() {
  var listener = shortcuts.Listener()

  fn press(key: KeyEvent) {
    match @listener.press(key, commands) else return {
      :undo => desk.step_back()
      :redo => desk.step_forward()
    }
  }

  <div class="page" on.keydown={press(event)}>
    <header class="masthead">
      <hgroup>
        <h1>"Pooling Claims"</h1>
        <p>"Estimate what's unpaid, class by class or together, and test which works."</p>
      </hgroup>
      <Toolbar/>
    </header>
    <main>
      if desk.figures is some(study) {
        <Summary study={study}/>
        <div class="workspace">
          <OutlinePanel/>
          if desk.selected_node is some(node) and desk.reports.get(node.id()) is some(report) {
            <Detail study={study} node={node} report={report}/>
          }
        </div>
      }
    </main>
    <toasts.ToastList/>
    <tooltips.Tooltips/>
  </div>
}
