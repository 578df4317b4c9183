// The last look before an offer. It says what stands in the way, and what can be done about it.
import icons { Icon }
import ../rules/candidate { Candidate, CandidateId }
import ../rules/evidence { finding, scores }
import ../rules/job { Job }
import ../rules/pipeline
import ../rules/plan
import ../rules/signing { NewException }
import ../rules/skill { Skill }
import ../state/moves
import ../state/overlays
import ../state/records
import ./exception { ExceptionDialog, ExceptionNote }
import ./form_dialog { FormDialog }
import ./marks { FindingChip, Scale }
import ./wording { listed, skill_list }

pub view OfferCheck(job: Job, candidate: Candidate, before: CandidateId?) {
  live blockers = job.blockers(candidate)
  live concerns = pipeline.concerns(job, candidate)
  live holders = job.candidates.filter(it => it.holds_offer()).map(it => "{it.name}")

  // Another tab may make the offer, or drop the candidate, while this is open.
  task close_when_decided {
    run while candidate.holds_offer() or candidate.exit is not none

    overlays.close_form()
  }

  fn show_plan() {
    overlays.close_form()
    overlays.open_profile(candidate.id)
  }

  <FormDialog title="Before the offer to {candidate.name}" on.close={overlays.close_form()}>
    if not @blockers.is_empty() {
      <p class="alert danger">
        <Icon name={icons.lock}/>
        "Nobody has rated {skill_list(@blockers)}. Each required skill needs a rating or a written exception."
      </p>
    }
    if job.free_openings() == 0 {
      <p class="alert danger">
        <Icon name={icons.lock}/>
        "Every opening is held, by {listed(@holders)}. Take back an offer, or add an opening under Setup."
      </p>
    }
    if not @concerns.is_empty() {
      <p class="alert warning">
        <Icon name={icons.scale}/>
        "There's doubt about {skill_list(@concerns)}. That doesn't stop an offer, so it's your call."
      </p>
    }
    <ul class="checks" aria-label="Required skills">
      for skill in job.skills.filter(it => it.is_required) {
        <Check candidate={candidate} skill={skill}/>
      }
    </ul>
    <footer class="row">
      if not plan.gaps(job, candidate).is_empty() {
        <button on.click={show_plan()}>
          <Icon name={icons.messages_square}/>"Plan an interview"
        </button>
      }
      <button class="end" autofocus on.click={overlays.close_form()}>"Not yet"</button>
      <button
        class="primary"
        disabled={not job.can_offer(candidate)}
        on.click={if moves.make(candidate, :offer, before) { overlays.close_form() }}
      >
        "Make the offer"
      </button>
    </footer>
  </FormDialog>
}

view Check(candidate: Candidate, skill: Skill) {
  var is_writing = false

  fn attach(exception: NewException) {
    @is_writing = not records.attach_exception(candidate.id, skill.id, exception)
  }

  <li tabindex="-1">
    <div class="check">
      <strong>{skill.name}</strong>
      if candidate.is_held_up_by(skill) {
        <button
          class="small"
          aria-label="Write an exception for {skill.name}"
          on.click={@is_writing = true}
        >
          <Icon name={icons.signature}/>"Write an exception"
        </button>
      } else {
        <Scale scores={scores(candidate, skill.id)}/>
      }
      <FindingChip found={finding(candidate, skill.id)}/>
    </div>
    if candidate.exceptions.get(skill.id) is some(exception) {
      <ExceptionNote exception={exception}/>
    }
    if @is_writing {
      <ExceptionDialog
        skill_name={skill.name}
        on.sign={attach(value)}
        on.close={@is_writing = false}
      >
        "{candidate.name} could then get an offer with {skill.name} untested. Your words stay on their record."
      </ExceptionDialog>
    }
  </li>
}
