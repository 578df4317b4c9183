// Changes to what a job asks for, and to who does the asking.
import ./job { Job, Refusal }
import ./skill { Skill, SkillId }
import ./words { is_same_name }

pub fn save_skill(edit job: Job, skill: Skill) {
  if job.skills.any(other => other.id != skill.id and is_same_name(other.name, skill.name)) {
    fail Refusal.name_taken
  }

  job.put_skill(skill)
}

pub fn remove_skill(edit job: Job, id: SkillId) {
  job.remove_skill(id)
  for edit person in job.panel { person.skills.retain(skill => skill != id) }
}
