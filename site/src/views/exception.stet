import icons { Icon }
import ../rules/candidate { Exception }
import ../rules/words { read_words }
import ./form_dialog { FormDialog }

// `children` explains what the exception is for.
pub view ExceptionDialog(skill_name: Str, on.sign: Exception, on.close, children: view()) {
  var reason = ""
  var signed_by = ""

  fn written() -> Exception? {
    Exception { reason: try read_words(@reason), signed_by: try read_words(@signed_by) }
  }

  <FormDialog
    title="Exception for {skill_name}"
    has_entries={@reason != "" or @signed_by != ""}
    on.close={on.close()}
  >
    <p class="muted">children()</p>
    <form on.submit={if written() is some(exception) { on.sign(exception) }}>
      <label>
        "Why go ahead without a rating?" <textarea autofocus value={edit @reason}></textarea>
      </label>
      <label>"Signed by" <input autocomplete="name" value={edit @signed_by}/></label>
      <footer>
        <button type="button" on.click={on.close()}>"Cancel"</button>
        <button class="primary" disabled={written() is none}>"Attach exception"</button>
      </footer>
    </form>
  </FormDialog>
}

pub view ExceptionNote(exception: Exception, children: view()) {
  <div class="exception">
    <Icon name={icons.signature}/>
    <p>{exception.reason} <small>"Exception signed by {exception.signed_by}"</small></p>
    children()
  </div>
}
