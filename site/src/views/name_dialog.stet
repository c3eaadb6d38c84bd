import unicode
import widgets/dialog
import ../desk
import ../dialogs
import ../rules/names { name_problem }
import ../rules/outline { Id }

pub view RenameDialog(id: Id) {
  <NameDialog
    title="Rename {desk.name_of(id)}"
    action="Rename"
    id={id}
    first={desk.name_of(id)}
    on.save={desk.change(it => it.rename(id, value))}
  />
}

pub view NewPoolDialog(parent: Id) {
  fn add(name: Str) {
    var added = parent
    if desk.change(it => added = it.add_pool(parent, name)) { desk.select(added) }
  }

  <NameDialog
    title="New pool in {desk.name_of(parent)}"
    action="Add pool"
    id={parent}
    first=""
    on.save={add(value)}
  />
}

// The name is checked as one for `id`, or for another of its kind.
view NameDialog(title: Str, action: Str, id: Id, first: Str, on.save: Text) {
  var name: Text = first
  var has_tried = false
  live problem = name_problem(desk.current, id, @name)

  fn save() {
    @has_tried = true
    if @problem is not none { return }
    on.save(unicode.trim(@name))
    dialogs.close()
  }

  <dialog.Dialog aria-label={title} on.close={dialogs.close()}>
    <h2>{title}</h2>
    <form on.submit={save()}>
      <label>"Name" <input autofocus autocomplete="off" value={edit @name}/></label>
      if @has_tried and @problem is some(reason) { <p class="danger" role="alert">{reason}</p> }
      <footer>
        <button type="button" on.click={dialogs.close()}>"Cancel"</button>
        <button class="primary">{action}</button>
      </footer>
    </form>
  </dialog.Dialog>
}
