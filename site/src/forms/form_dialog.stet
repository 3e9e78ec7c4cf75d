import widgets/dialog

// A form in a dialog. `problem` says why it was last refused, and `remove` labels a button that
// deletes what it's about. A click outside does nothing, so that a slip can't lose what's typed.
pub view FormDialog(
  title: Str,
  problem: Text?,
  remove: Str? = none,
  save: Str = "Save",
  on.save,
  on.remove,
  on.close,
  children: view(),
) {
  <dialog.AlertDialog class="form" aria-label={title} on.close={on.close()}>
    <form on.submit={on.save()}>
      <h2>{title}</h2>
      children()
      if problem is some(message) { <p class="alert danger" role="alert">{message}</p> }
      <footer>
        if remove is some(label) {
          <button type="button" class="ghost danger remove" on.click={on.remove()}>{label}</button>
        }
        <button type="button" on.click={on.close()}>"Close"</button>
        <button class="primary">{save}</button>
      </footer>
    </form>
  </dialog.AlertDialog>
}

// A screen reader gives the hint after the field's name, and not as part of it.
pub view Field(label: Str, edit text: Text, hint: Str = "", ...input) {
  <label>
    {label}
    <input value={edit @text} aria-label={label} aria-description={hint} autocomplete="off" .../>
    if not hint.is_empty() { <small>{hint}</small> }
  </label>
}
