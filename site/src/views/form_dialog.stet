import router
import widgets/dialog

// A dialog that holds a form. A click outside it does nothing, and Escape or leaving the page
// asks before it throws away what has been entered.
pub view FormDialog(
  title: Str,
  has_entries: Bool = false,
  on.close,
  children: view(),
  ...dialog.AlertDialog,
) {
  task guard_entries {
    run while has_entries

    await router.ask_before_leaving("Discard what you've entered?")
  }

  action leave() {
    skip if running

    if not has_entries
        or await dialog.confirm(
          "Discard what you've entered?",
          accept: "Discard",
          decline: "Keep editing",
          is_destructive: true,
        ) {
      await on.close()
    }
  }

  <dialog.AlertDialog aria-label={title} data-form="" on.close={leave()} ...>
    <div class="stack">
      <h2>{title}</h2>
      children()
    </div>
  </dialog.AlertDialog>
}
