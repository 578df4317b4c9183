// Changes to a candidate's record. Each returns whether it was made.
import ../rules/candidate { CandidateId, Exception, Scorecard }
import ../rules/pipeline
import ../rules/skill { SkillId }
import ./workspace

pub fn attach_exception(id: CandidateId, skill: SkillId, exception: Exception) -> ignorable Bool {
  workspace.change(
    "Exception attached.",
    job => pipeline.attach_exception(edit job, id, skill, exception),
  )
}

pub fn remove_exception(id: CandidateId, skill: SkillId) -> ignorable Bool {
  workspace.change("Exception removed.", job => pipeline.remove_exception(edit job, id, skill))
}

pub fn add_scorecard(id: CandidateId, card: Scorecard) -> Bool {
  workspace.change("Scorecard saved.", job => pipeline.add_scorecard(edit job, id, card))
}

pub fn remove_scorecard(id: CandidateId, position: Size) -> ignorable Bool {
  workspace.change("Scorecard deleted.", job => pipeline.remove_scorecard(edit job, id, position))
}
