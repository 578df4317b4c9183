import router
import widgets/dialog

// A dialog that holds a form. A click outside it does nothing, and Escape or leaving the page
// asks before it throws away what has been entered.
pub view FormDialog(
  title: Str,
  has_entries: Bool = false,
  on.close,
  children: view(),
  ...dialog.AlertDialog,
) {
  var is_asking = false

  task guard_entries {
    run while has_entries

    await router.ask_before_leaving("Discard what you've entered?")
  }

  // A task stops with its view, so the question goes if another tab's change closes the form.
  task ask_to_discard {
    run while @is_asking

    if await dialog.confirm(
      "Discard what you've entered?",
      accept: "Discard",
      decline: "Keep editing",
      is_destructive: true,
    ) {
      await on.close()
    }

    @is_asking = false
  }

  fn leave() {
    if has_entries { @is_asking = true } else { on.close() }
  }

  <dialog.AlertDialog aria-label={title} data-form="" on.close={leave()} ...>
    <div class="stack">
      <h2>{title}</h2>
      children()
    </div>
  </dialog.AlertDialog>
}
