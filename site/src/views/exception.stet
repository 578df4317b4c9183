import icons { Icon }
import ../rules/candidate { Exception }
import ../rules/signing { NewException, min_reason_letters, read_exception }
import ./form_dialog { FormDialog }

// `children` explains what the exception is for.
pub view ExceptionDialog(skill_name: Str, on.sign: NewException, on.close, children: view()) {
  var reason = ""
  var signed_by = ""
  live written = read_exception(@reason, @signed_by)

  <FormDialog
    title="Exception for {skill_name}"
    has_entries={@reason != "" or @signed_by != ""}
    on.close={on.close()}
  >
    <p class="muted">children()</p>
    <form on.submit={if @written is some(exception) { on.sign(exception) }}>
      <label>
        "Why go ahead without a rating?" <textarea autofocus value={edit @reason}></textarea>
      </label>
      <label>"Signed by" <input autocomplete="name" value={edit @signed_by}/></label>
      <p class="muted">
        "The reason needs at least {min_reason_letters} letters, and the name at least one. "
        "Digits, spaces and punctuation don't count."
      </p>
      <footer>
        <button type="button" on.click={on.close()}>"Cancel"</button>
        <button class="primary" disabled={@written is none}>"Attach exception"</button>
      </footer>
    </form>
  </FormDialog>
}

pub view ExceptionNote(exception: Exception, children: view()) {
  <div class="exception">
    <Icon name={icons.signature}/>
    <p>{exception.reason} <small>"Exception signed by {exception.signed_by}"</small></p>
    children()
  </div>
}
