// A field for a factor or a tail, which is saved by Enter, or by leaving it after typing.
import widgets/toasts
import ../desk
import ../rules/factor { Factor, plain_factor, read_factor }

// `on.refuse` gets the reason while the field holds something that was refused, and then none.
pub view FactorField(label: Str, saved: Factor?, on.save: Factor?, on.refuse: Text?, ...input) {
  // This is none while the field shows what's saved.
  var typed: Text? = none
  var is_refused = false
  live shown: Text = @typed else saved.map(it => plain_factor(it)) else ""

  fn type_in(text: Text?) {
    @typed = text
    if @is_refused { on.refuse(none) }
    @is_refused = false
  }

  // Returns why not, if it's refused. A tail is saved even if it's the same, to renew its age.
  fn save() -> Text? {
    factor = read_factor(@shown) catch problem {
      return "{label} can't be “{@shown}”. {problem.reason}"
    }

    type_in(none)
    on.save(factor)
    none
  }

  fn enter() {
    reason = save() else return
    @is_refused = true
    on.refuse(reason)
  }

  // Refused text doesn't stay behind, where it could pass for the factor in use.
  fn leave() {
    if @typed is none { return }
    reason = save() else return
    if not @is_refused { toasts.show(reason, kind: :error) }
    type_in(none)
  }

  // With nothing typed, the keys for Undo and Redo are the book's, as they are outside the field.
  fn press(key: KeyEvent) {
    if key.key == "Enter" { enter() }
    if key.key == "Escape" { type_in(none) }
    if @typed is none and (key.ctrl or key.meta) and key.key.lower_ascii() == "z" {
      key.prevent_default()
      if key.shift { desk.step_forward() } else { desk.step_back() }
    }
  }

  // There's no `inputmode`, since in many languages a phone's keypad has a comma and no point.
  <input
    aria-label={label}
    aria-invalid={@is_refused}
    autocomplete="off"
    spellcheck="false"
    class.is-set={saved is not none}
    value={@shown}
    on.input={type_in(value)}
    on.keydown={press(event)}
    on.blur={leave()}
    on.paste={event.stop_propagation()}
    ...
  />
}
