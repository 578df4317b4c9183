// Changes to a candidate's record. Each returns whether it was made.
import ../rules/candidate { CandidateId, Exception }
import ../rules/pipeline
import ../rules/skill { SkillId }
import ./workspace

pub fn attach_exception(id: CandidateId, skill: SkillId, exception: Exception) -> ignorable Bool {
  workspace.change(
    "Exception attached.",
    job => pipeline.attach_exception(edit job, id, skill, exception),
  )
}
