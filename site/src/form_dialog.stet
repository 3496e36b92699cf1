// A dialog that holds a form.
import form_state
import widgets/dialog

// The form has to have this id. Only one such dialog is open at a time.
pub const form_id = "dialog-form"

// A form that edits a draft needs a key, and starts afresh when that changes. An editor's is its
// record's id. A form that adds has no record yet, so it has this one, which never changes.
pub const new_record_key = 1

// Escape or a tap beside the dialog is often a slip, so those ask before they lose anything. A form
// that clears itself without a reset has to say whether it `has_changes`.
pub view FormDialog(on.close, has_changes: Bool? = none, children: view(), ...dialog) {
  live is_dirty = has_changes else form_state.is_dirty(form_id)

  action dismiss() {
    skip if running

    if @is_dirty {
      is_sure = await dialog.confirm(
        "Discard what you've entered?",
        accept: "Discard",
        decline: "Keep editing",
        is_destructive: true,
      )
      if not is_sure { return }
    }

    await on.close()
  }

  <dialog.Dialog on.close={dismiss()} ...>children()</dialog.Dialog>
}
