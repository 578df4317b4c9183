import ../rules/job { Job, Openings }
import ../rules/words { Words, read_words }
import ./field_draft { field_draft }
import ./form_dialog { FormDialog }

// Edits a job's title and openings, or asks for those of a new job if it's given none.
pub view JobForm(job: read Job?, on.save: (Words, Openings), on.close) {
  live title = field_draft(job?.title else "")
  live digits = field_draft("{job?.openings else 1}")

  live openings: Openings? = if @digits.value.to_int() is some(count) {
    Openings.of(count)
  } else {
    none
  }

  live offers = job?.offers_held() else 0
  live is_too_few = @openings is some(count) and count < @offers

  fn entered() -> (Words, Openings)? {
    if @is_too_few { none } else { (try read_words(@title.value), try @openings) }
  }

  <FormDialog
    title={if job is none { "New job" } else { "Edit job" }}
    has_entries={@title.is_changed or @digits.is_changed}
    on.close={on.close()}
  >
    <form on.submit={if entered() is some(details) { on.save(details) }}>
      <label>"Title" <input autofocus value={@title.value} on.input={@title.set(value)}/></label>
      <label>
        "Openings"
        <input type="number" min="1" value={@digits.value} on.input={@digits.set(value)}/>
      </label>
      if @is_too_few {
        <p class="alert danger" role="alert">
          "{@offers} offers are open or accepted, and each needs an opening."
        </p>
      }
      <footer>
        <button type="button" on.click={on.close()}>"Cancel"</button>
        <button class="primary" disabled={entered() is none}>"Save"</button>
      </footer>
    </form>
  </FormDialog>
}
