// Changes to the job that's showing. Each returns whether it was made.
import page
import ../rules/interviewer { Interviewer, InterviewerId }
import ../rules/job { Openings }
import ../rules/late_requirement
import ../rules/setup
import ../rules/signing { NewException }
import ../rules/skill { Skill, SkillId }
import ../rules/words { Words }
import ./workspace

pub fn edit_job(title: Words, openings: Openings) -> Bool {
  workspace.change("", job => {
    job.set_openings(openings)
    job.title = title
  })
}

pub fn save_skill(skill: Skill) -> ignorable Bool {
  workspace.change("", job => setup.save_skill(edit job, skill))
}

pub fn require_late(skill: Skill, exception: NewException) -> Bool {
  workspace.change(
    "{skill.name} is now required.",
    job => late_requirement.require_late(edit job, skill, exception),
  )
}

pub fn reorder_skill(id: SkillId, before: SkillId?) -> ignorable Bool {
  workspace.change("", job => job.reorder_skill(id, before))
}

pub fn remove_skill(skill: Skill) -> ignorable Bool {
  workspace.change(
    "{skill.name} was removed, and its ratings no longer show.",
    job => setup.remove_skill(edit job, skill.id),
  )
}

// They start with every skill, so that a new job has someone to propose straight away.
pub fn add_interviewer(name: Words) -> Bool {
  id = InterviewerId(page.uuid())
  workspace.change("", job => {
    skills = job.skills.map(skill => skill.id)
    setup.save_interviewer(edit job, Interviewer { id, name, skills })
  })
}

pub fn save_interviewer(person: Interviewer) -> ignorable Bool {
  workspace.change("", job => setup.save_interviewer(edit job, person))
}

pub fn remove_interviewer(person: Interviewer) -> ignorable Bool {
  workspace.change(
    "{person.name} was removed.",
    job => setup.remove_interviewer(edit job, person.id),
  )
}
