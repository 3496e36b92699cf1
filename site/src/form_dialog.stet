// A dialog that holds a form.
import form_state
import widgets/dialog

// The form has to have this id. Only one such dialog is open at a time.
pub const form_id = "dialog-form"

// Escape or a tap beside the dialog is often a slip, so those ask before they lose anything.
pub view FormDialog(on.close, children: view(), ...dialog) {
  live has_changes = form_state.is_dirty(form_id)

  action dismiss() {
    skip if running

    if @has_changes {
      is_sure = await dialog.confirm(
        "Discard what you've entered?",
        accept: "Discard",
        decline: "Keep editing",
        is_destructive: true,
      )
      if not is_sure { return }
    }

    await on.close()
  }

  <dialog.Dialog on.close={dismiss()} ...>children()</dialog.Dialog>
}
