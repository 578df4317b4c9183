// Setup's form for the exception that lets a skill be required after offers have gone out.
import ../rules/candidate { CandidateId }
import ../rules/job { Job }
import ../rules/late_requirement { caught_out_by }
import ../rules/skill { Skill }
import ../state/settings
import ./exception { ExceptionDialog }
import ./wording { listed }

// `skill` is as it would be saved, and so is required.
pub view LateRequirementForm(job: Job, skill: Skill, on.close) {
  var last_named: List<CandidateId> = caught_out_by(job, skill).map(it => it.id)
  live need = late_requirement.need(job, skill, @last_named)

  task follow_other_tabs {
    restart on @need

    match @need {
      :needed_by(people) => @last_named = people.map(it => it.id)
      :signed_first => {}
      :gone => on.close()
    }
  }

  <ExceptionDialog
    skill_name={skill.name}
    on.sign={if settings.require_late(skill, value) { on.close() }}
    on.close={on.close()}
  >
    match @need {
      :needed_by(people) => {
        names = listed(people.map(it => "{it.name}"))
        "You've already made an offer to {names} with {skill.name} unrated. "
        "To require it now, write an exception for them. Otherwise it stays a bonus skill."
      }
      :signed_first => {
        "Someone else has signed first, so their exception stays, and yours can't be attached."
      }
      :gone => {}
    }
  </ExceptionDialog>
}
