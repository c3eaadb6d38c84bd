// What can be done to the selected class or pool.
import icons { Icon }
import widgets/menus
import widgets/toasts
import ../desk
import ../dialogs
import ../rules/book { root_id }
import ../rules/outline { Node }

pub view NodeMenu(node: Node) {
  live id = node.id()

  fn remove() {
    placed = desk.current.find(@id) else return
    if not desk.change(it => it.remove(placed.node.id())) { return }
    desk.select(placed.parent else root_id)
    done = if placed.node is :class(_) { "Deleted" } else { "Ungrouped" }
    toasts.show("{done} {placed.node.name()}. Undo brings it back.")
  }

  <menus.Menu class="ghost small" aria-label="Change {node.name()}">
    view label() { <Icon name={icons.pencil}/>"Change" }
    if node is :class(class) {
      <menus.MenuItem on.click={dialogs.edit_figures(class)}>"Edit figures…"</menus.MenuItem>
    } else {
      <menus.MenuItem on.click={dialogs.new_pool(@id)}>"New pool inside…"</menus.MenuItem>
    }
    <menus.MenuItem on.click={dialogs.rename(@id)}>"Rename…"</menus.MenuItem>
    if @id != root_id {
      <MoveMenu node={node}/>
      <menus.MenuItem on.click={remove()}>
        if node is :class(_) { "Delete class" } else { "Ungroup, keeping its classes" }
      </menus.MenuItem>
    }
  </menus.Menu>
}

view MoveMenu(node: Node) {
  live destinations = desk.current.destinations(node.id())

  if not @destinations.is_empty() {
    <menus.Submenu>
      view label() { "Move to" }
      for pool in @destinations {
        <menus.MenuItem on.click={desk.move(node.id(), pool)}>{desk.path_of(pool)}</menus.MenuItem>
      }
    </menus.Submenu>
  }
}
