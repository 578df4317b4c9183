// What's open on top of the page. Only ids are kept, so a dialog always shows the latest data.
import ../rules/candidate { CandidateId }

// The dialogs that are about one candidate.
pub type Form = | offer

pub var profile: CandidateId? = none
pub var form: (CandidateId, Form)? = none

pub fn open_profile(id: CandidateId) { @profile = id }
pub fn close_profile() { @profile = none }

pub fn open_form(id: CandidateId, which: Form) { @form = (id, which) }
pub fn close_form() { @form = none }
