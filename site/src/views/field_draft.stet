// One field of a form that edits something saved. Until it's typed in, it follows what's saved, so
// that saving the form doesn't put back what another tab has changed since it opened.
pub helper field_draft(saved: Text) {
  var typed: Text? = none
  pub live value: Text = @typed else saved
  pub live is_changed = @value != saved

  pub fn set(entered: Str) { @typed = entered }
}
