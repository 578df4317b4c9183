import icons { Icon }
import ../content/made_up
import ../rules/candidate { Candidate, Exit }
import ../rules/words { read_words }
import ../state/overlays
import ../state/records
import ./field_draft { field_draft }
import ./form_dialog { FormDialog }

// Edits a candidate's details, or adds a new candidate if it's given none.
pub view DetailsForm(candidate: read Candidate?, on.close) {
  live name = field_draft(candidate?.name else "")
  live background = field_draft(candidate?.background else "")

  fn make_someone_up() {
    @name.set(made_up.name())
    @background.set(made_up.background())
  }

  fn save() {
    valid_name = read_words(@name.value) else return
    was_saved = match candidate {
      some(existing) => records.edit_details(existing.id, valid_name, @background.value)
      none => records.add(valid_name, @background.value)
    }

    if was_saved { on.close() }
  }

  <FormDialog
    title={if candidate is none { "New candidate" } else { "Edit details" }}
    has_entries={@name.is_changed or @background.is_changed}
    on.close={on.close()}
  >
    <form on.submit={save()}>
      <label>
        "Name" <input autofocus autocomplete="off" value={@name.value} on.input={@name.set(value)}/>
      </label>
      <label>
        "Background"
        <input
          placeholder="One line, if you like"
          value={@background.value}
          on.input={@background.set(value)}
        />
      </label>
      <footer>
        if candidate is none {
          <button type="button" class="ghost" on.click={make_someone_up()}>
            <Icon name={icons.dices}/>"Make someone up"
          </button>
        }
        <button type="button" on.click={on.close()}>"Cancel"</button>
        <button class="primary" disabled={read_words(@name.value) is none}>"Save"</button>
      </footer>
    </form>
  </FormDialog>
}

pub view DropOutForm(candidate: Candidate) {
  <FormDialog title="Why is {candidate.name} dropping out?" on.close={overlays.close_form()}>
    <p class="muted">
      if candidate.holds_offer() { "This frees their opening. " }
      "Their scorecards are kept, and you'll find them under Drop-outs."
    </p>
    <div class="reasons">
      for is_withdrawal in [false, true] {
        <div class="side">
          <strong>
            if is_withdrawal { "They withdrew" } else { "We said no" }
          </strong>
          for exit in Exit.all.filter(it => it.is_withdrawal == is_withdrawal) {
            <button on.click={if records.drop_out(candidate, exit) { overlays.close_all() }}>
              {exit.label}
            </button>
          }
        </div>
      }
    </div>
    <footer class="row">
      <button class="ghost end" autofocus on.click={overlays.close_form()}>"Cancel"</button>
    </footer>
  </FormDialog>
}
