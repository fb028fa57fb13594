// The dialog that every form goes in.
import widgets/dialog

// Escape and a click outside are easy to do by mistake, so once anything has been entered, they ask
// before they close it.
pub view FormDialog(on.close, children: view(), ...dialog) {
  var is_touched = false

  action dismiss() {
    skip if running

    if @is_touched {
      is_sure = await dialog.confirm(
        "Discard what you've entered?",
        accept: "Discard",
        decline: "Keep editing",
        is_destructive: true,
      )
      if not is_sure { return }
    }

    await on.close()
  }

  <dialog.Dialog on.input={@is_touched = true} on.close={dismiss()} ...>children()</dialog.Dialog>
}
