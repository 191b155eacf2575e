// A dialog whose form adds something. Its caller keeps the draft, and gives the form its `edits`
// and its `on.submit`.
import widgets/dialog

// `verb` is on the button that sends the form.
pub view FormDialog(
  label: Str,
  heading: Str? = none,
  verb: Str = "Add",
  on.close,
  children: view(),
  ...form,
) {
  <dialog.Dialog aria-label={label} on.close={on.close()}>
    <form ...>
      <h2>{heading else label}</h2>
      children()
      <footer>
        <button type="button" on.click={on.close()}>"Cancel"</button>
        <button class="primary">{verb}</button>
      </footer>
    </form>
  </dialog.Dialog>
}
