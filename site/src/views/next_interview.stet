// The proposed interview: who should ask what, to close this candidate's gaps.
import avatar { Avatar }
import icons { Icon }
import ../rules/booking { minutes_per_skill }
import ../rules/candidate { Candidate }
import ../rules/evidence { finding }
import ../rules/job { Job }
import ../rules/plan { Session, next_interview, questions, usual_room }
import ../rules/skill { Skill, SkillId }
import ../state/overlays { Agenda }
import ./brief { CopyBrief }
import ./marks { FindingChip }
import ./wording { skill_list }

const lengths_in_minutes = [15, 30, 45, 60, 90]

pub view NextInterview(job: Job, candidate: Candidate) {
  var minutes = usual_room * minutes_per_skill
  live plan = next_interview(job, candidate, @minutes / minutes_per_skill)

  <section class="next" tabindex="-1">
    <header>
      <h3>"Next interview"</h3>
      if not @plan.topics.is_empty() {
        <select aria-label="Time for the interview" value={edit @minutes}>
          for length in lengths_in_minutes {
            <option value="{length}">"Up to {length} min"</option>
          }
        </select>
      }
    </header>
    if job.skills.is_empty() {
      <p class="aside">
        "List the job's skills under Setup, and an interview will be planned here."
      </p>
    } else if @plan.topics.is_empty() and @plan.unstaffed.is_empty() {
      <p class="aside">
        if @plan.booked.is_empty() {
          "Every skill is established. There's nothing left to ask."
        } else {
          "All that's left is booked."
        }
      </p>
    }
    for session in @plan.sessions() key session.interviewer.id {
      <SessionCard candidate={candidate} session={session}/>
    }
    if not @plan.later.is_empty() {
      <p class="aside">"Left for another day: {skill_list(@plan.later)}."</p>
    }
    if not @plan.unstaffed.is_empty() {
      <p class="alert warning">
        "Nobody is free to give a fresh opinion on {skill_list(@plan.unstaffed)}. Add someone under Setup."
      </p>
    }
  </section>
}

view SessionCard(candidate: Candidate, session: Session) {
  // How many times another question has been asked for.
  var skips = Map<SkillId, Int>()
  live minutes = session.skills.size * minutes_per_skill

  fn question(skill: Skill) -> Text {
    choices = questions(candidate, skill)
    choices[(@skips.get(skill.id) else 0) % choices.size]
  }

  fn agenda() -> Agenda {
    chosen = Map.of(session.skills, skill => (skill.id, question(skill)))
    Agenda { interviewer: session.interviewer.id, questions: chosen }
  }

  <article class="session">
    <header>
      <Avatar name={session.interviewer.name} aria-hidden="true"/>
      <h4>{session.interviewer.name}</h4>
      <span class="aside">"{@minutes} min"</span>
    </header>
    for skill in session.skills {
      <div class="topic">
        <div class="about">
          <strong>{skill.name}</strong>
          <FindingChip found={finding(candidate, skill.id)}/>
          <small>{purpose(candidate, skill)}</small>
        </div>
        <button
          class="ghost icon small"
          aria-label="Another question on {skill.name}"
          data-tip="Another question"
          on.click={@skips.get_or_insert(skill.id, 0) += 1}
        >
          <Icon name={icons.refresh_cw}/>
        </button>
        <q aria-live="polite">{question(skill)}</q>
      </div>
    }
    <footer class="row">
      <button
        class="primary small"
        aria-label="Book {session.interviewer.name}"
        on.click={overlays.open_form(candidate.id, :booking(agenda()))}
      >
        <Icon name={icons.calendar_plus}/>"Book"
      </button>
      <button
        class="small"
        aria-label="Enter ratings from {session.interviewer.name}"
        on.click={overlays.open_form(candidate.id, :scorecard(agenda()))}
      >
        "Enter ratings"
      </button>
      <CopyBrief
        aria-label="Copy brief for {session.interviewer.name}"
        title="{session.interviewer.name} with {candidate.name}, {@minutes} min"
        topics={session.skills.map(skill => (skill, question(skill)))}
      />
    </footer>
  </article>
}

fn purpose(candidate: Candidate, skill: Skill) -> Text {
  if candidate.is_held_up_by(skill) { return "Needed for an offer" }
  if candidate.is_rated_on(skill.id) { return "A fresh opinion" }
  if skill.is_required { "Has an exception" } else { "A bonus" }
}
