import icons { Icon }
import ../content/made_up
import ../rules/candidate { Candidate, Exit }
import ../rules/words { read_words }
import ../state/overlays
import ../state/records
import ./form_dialog { FormDialog }

// Edits a candidate's details, or adds a new candidate if it's given none.
pub view DetailsForm(candidate: read Candidate?, on.close) {
  var name: Text = candidate?.name else ""
  var background = candidate?.background else ""
  live is_changed =
    @name != (candidate?.name else "") or @background != (candidate?.background else "")

  fn save() {
    valid_name = read_words(@name) else return
    was_saved = match candidate {
      some(existing) => records.edit_details(existing.id, valid_name, @background)
      none => records.add(valid_name, @background)
    }

    if was_saved { on.close() }
  }

  <FormDialog
    title={if candidate is none { "New candidate" } else { "Edit details" }}
    has_entries={@is_changed}
    on.close={on.close()}
  >
    <form on.submit={save()}>
      <label>"Name" <input autofocus autocomplete="off" value={edit @name}/></label>
      <label>
        "Background" <input placeholder="One line, if you like" value={edit @background}/>
      </label>
      <footer>
        if candidate is none {
          <button
            type="button"
            class="ghost"
            on.click={(@name, @background) = (made_up.name(), made_up.background())}
          >
            <Icon name={icons.dices}/>"Make someone up"
          </button>
        }
        <button type="button" on.click={on.close()}>"Cancel"</button>
        <button class="primary" disabled={read_words(@name) is none}>"Save"</button>
      </footer>
    </form>
  </FormDialog>
}

pub view DropOutForm(candidate: Candidate) {
  <FormDialog title="Why is {candidate.name} dropping out?" on.close={overlays.close_form()}>
    <p class="muted">
      if candidate.holds_offer() { "This frees their opening. " }
      "Their scorecards are kept, and you'll find them under Drop-outs."
    </p>
    <div class="reasons">
      for is_withdrawal in [false, true] {
        <div class="side">
          <strong>
            if is_withdrawal { "They withdrew" } else { "We said no" }
          </strong>
          for exit in Exit.all.filter(it => it.is_withdrawal == is_withdrawal) {
            <button on.click={if records.drop_out(candidate, exit) { overlays.close_all() }}>
              {exit.label}
            </button>
          }
        </div>
      }
    </div>
    <footer class="row">
      <button class="ghost end" autofocus on.click={overlays.close_form()}>"Cancel"</button>
    </footer>
  </FormDialog>
}
