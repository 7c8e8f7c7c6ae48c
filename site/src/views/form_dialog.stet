// A dialog for an editor.
import widgets/dialog

// Escape or a stray click outside asks first, if it would lose a change.
pub view FormDialog(title: Str, has_changes: Bool, on.close, children: view(), ...dialog) {
  action dismiss() {
    skip if running

    if not has_changes
        or await dialog.confirm(
          "Discard your changes?",
          accept: "Discard",
          decline: "Keep editing",
        ) {
      await on.close()
    }
  }

  <dialog.Dialog class="editor" aria-label={title} on.close={dismiss()} ...>
    <h2>{title}</h2>
    children()
  </dialog.Dialog>
}
