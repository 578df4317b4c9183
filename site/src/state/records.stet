// Changes to a candidate's record. Each returns whether it was made.
import page
import ../rules/booking { BookingId }
import ../rules/candidate { Candidate, CandidateId, Exit, Scorecard }
import ../rules/pipeline
import ../rules/signing { NewException }
import ../rules/skill { SkillId }
import ../rules/words { Words }
import ./bookings { with_cancellations }
import ./workspace

pub fn add(name: Words, take background: Text) -> Bool {
  id = CandidateId(page.uuid())
  workspace.change(
    "{name} was added to Screening.",
    job => job.add_candidate(id, name, background.trim()),
  )
}

pub fn edit_details(id: CandidateId, name: Words, take background: Text) -> Bool {
  workspace.change("", job => pipeline.edit_details(edit job, id, name, background.trim()))
}

pub fn delete(candidate: Candidate) -> ignorable Bool {
  workspace.change("{candidate.name} was deleted.", job => job.remove_candidate(candidate.id))
}

pub fn drop_out(candidate: Candidate, exit: Exit) -> Bool {
  workspace.change(
    with_cancellations("{candidate.name} has dropped out.", candidate.id),
    job => pipeline.drop_out(edit job, candidate.id, exit),
  )
}

pub fn bring_back(candidate: Candidate) -> ignorable Bool {
  workspace.change(
    "{candidate.name} is back on the board.",
    job => pipeline.bring_back(edit job, candidate.id),
  )
}

pub fn attach_exception(
  id: CandidateId,
  skill: SkillId,
  exception: NewException,
) -> ignorable Bool {
  workspace.change(
    "Exception attached.",
    job => pipeline.attach_exception(edit job, id, skill, exception),
  )
}

pub fn remove_exception(id: CandidateId, skill: SkillId) -> ignorable Bool {
  workspace.change("Exception removed.", job => pipeline.remove_exception(edit job, id, skill))
}

pub fn add_scorecard(id: CandidateId, card: Scorecard, source: BookingId?) -> Bool {
  workspace.change("Scorecard saved.", job => pipeline.add_scorecard(edit job, id, card, source))
}

pub fn remove_scorecard(id: CandidateId, position: Size) -> ignorable Bool {
  workspace.change("Scorecard deleted.", job => pipeline.remove_scorecard(edit job, id, position))
}
