// A box in a destination's form, which finds a choice by what's typed and is empty again once one
// has been picked.
import widgets/combobox { Combobox }
import ../../share/schedules { Plan }

pub view Picker<T: Copy + Equal + Owned>(
  label: Str,
  placeholder: Str,
  no_match: Str,
  choices: [T],
  is_found: fn(T, Str) -> Bool,
  on.pick: T,
  row: view(T),
) {
  var typed = ""
  live matches = choices.filter(it => is_found(it, @typed))

  <Combobox
    aria-label={label}
    name="unpicked"
    placeholder={placeholder}
    mode={:auto_highlight}
    text={@typed}
    options={@matches}
    no_options={no_match}
    row={row}
    on.keydown={keep_enter_from_form(event)}
    on.input={@typed = value}
    on.pick={
      @typed = ""
      on.pick(value)
    }
  />
}

// With nothing to pick, Enter would send the form. `on.keydown.enter` misses it if Shift is held.
fn keep_enter_from_form(event: KeyEvent) {
  if event.key == "Enter" { event.prevent_default() }
}

pub type Cleared = Text where it.is_blank(), "Pick from the list, or clear this box."

// Text that's left in a Picker isn't in the draft, so saving would drop it. A form passes itself to
// this first, and the parameters' types do the work: the form is stopped, with a message beside the
// box, unless every field named "unpicked" is Cleared.
pub fn stop_if_unpicked(_plan: Plan, unpicked: List<Cleared>) { _ = unpicked }
