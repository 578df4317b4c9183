// What's open on top of the page. Only ids are kept, so a dialog always shows the latest data.
import ../rules/booking { BookingId }
import ../rules/candidate { CandidateId }
import ../rules/interviewer { InterviewerId }
import ../rules/skill { SkillId }

// What a form starts with, when it comes from an interview that's proposed or booked.
pub data Agenda {
  interviewer: InterviewerId? = none,
  questions: Map<SkillId, Text> = Map(),
  booking: BookingId? = none,
}

// The dialogs that are about one candidate. If an offer is made, its card lands just above
// `before`.
pub type Form =
  | offer(before: CandidateId?)
  | scorecard(Agenda)
  | booking(Agenda)
  | details
  | drop_out

pub var profile: CandidateId? = none
pub var form: (CandidateId, Form)? = none

pub fn open_profile(id: CandidateId) { @profile = id }
pub fn close_profile() { @profile = none }

pub fn open_form(id: CandidateId, which: Form) { @form = (id, which) }
pub fn close_form() { @form = none }

pub fn close_all() { (@profile, @form) = (none, none) }
