import widgets/dialog

// The frame of the host and machine forms. A click outside doesn't close it, or typing would be
// lost.
pub view EditDialog(
  title: Str,
  problem: Str,
  can_remove: Bool,
  on.save,
  on.remove,
  on.close,
  children: view(),
) {
  <dialog.AlertDialog class="editor" aria-label={title} on.close={on.close()}>
    <form on.submit={on.save()}>
      <h2>{title}</h2>
      children()
      if not problem.is_empty() { <p class="alert danger" role="alert">{problem}</p> }
      <footer>
        if can_remove {
          <button type="button" class="ghost danger remove" on.click={on.remove()}>"Remove"</button>
        }
        <button type="button" on.click={on.close()}>"Cancel"</button>
        <button class="primary">"Save"</button>
      </footer>
    </form>
  </dialog.AlertDialog>
}
