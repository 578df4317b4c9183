// Changes to the job that's showing. Each returns whether it was made.
import ../rules/candidate { Exception }
import ../rules/pipeline
import ../rules/setup
import ../rules/skill { Skill, SkillId }
import ./workspace

pub fn save_skill(skill: Skill) -> ignorable Bool {
  workspace.change("", job => setup.save_skill(edit job, skill))
}

pub fn require_late(skill: Skill, exception: Exception) -> Bool {
  workspace.change(
    "{skill.name} is now required.",
    job => pipeline.require_late(edit job, skill, exception),
  )
}

pub fn reorder_skill(id: SkillId, before: SkillId?) -> ignorable Bool {
  workspace.change("", job => job.reorder_skill(id, before))
}

pub fn remove_skill(skill: Skill) -> ignorable Bool {
  workspace.change(
    "{skill.name} was removed, and its ratings no longer show.",
    job => setup.remove_skill(edit job, skill.id),
  )
}
