import avatar { Avatar }
import icons { Icon }
import ../rules/booking { Booking }
import ../rules/candidate { Candidate }
import ../rules/evidence { finding, scores }
import ../rules/job { Job }
import ../rules/plan { next_interview, usual_room }
import ../rules/schedule
import ../rules/skill { Skill }
import ../state/overlays
import ./advance { AdvanceButton }
import ./booked { BookingFlags }
import ./marks { FindingChip, Scale }
import ./wording { standing }

pub view Card(job: Job, candidate: Candidate) {
  <article class="candidate" data-candidate={candidate.name}>
    <header on.click={overlays.open_profile(candidate.id)}>
      <Avatar name={candidate.name} aria-hidden="true"/>
      <div>
        <h3>
          <button
            class="plain"
            id="card-{candidate.id}"
            on.click={overlays.open_profile(candidate.id)}
          >
            {candidate.name}
          </button>
        </h3>
        <p>{candidate.background}</p>
      </div>
    </header>
    <div class="skills" role="presentation" on.click={overlays.open_profile(candidate.id)}>
      <ul>
        for skill in job.skills { <SkillLine candidate={candidate} skill={skill}/> }
      </ul>
    </div>
    if schedule.of_candidate(job, candidate.id).first() is some(earliest) {
      <Booked job={job} booking={earliest}/>
    } else if not candidate.holds_offer() {
      <UpNext job={job} candidate={candidate}/>
    }
    <footer>
      (tone, text) = standing(job, candidate)
      <span class="standing" data-tone={tone}>{text}</span>
      <AdvanceButton class="small" job={job} candidate={candidate}/>
    </footer>
  </article>
}

view Booked(job: Job, booking: Booking) {
  <button class="plain up-next" on.click={overlays.open_profile(booking.candidate)}>
    <Icon name={icons.calendar_clock}/>
    <span>
      <span class="earliest">"{job.interviewer_name(booking.interviewer)}, {booking.when()}"</span>
      <BookingFlags job={job} booking={booking}/>
    </span>
  </button>
}

view UpNext(job: Job, candidate: Candidate) {
  live plan = next_interview(job, candidate, usual_room)

  first = @plan.topics.first() else return

  <button class="plain up-next" on.click={overlays.open_profile(candidate.id)}>
    <Icon name={icons.messages_square}/>
    <span>"Next: {first.interviewer.name} on {first.skill.name}"</span>
  </button>
}

view SkillLine(candidate: Candidate, skill: Skill) {
  live found = finding(candidate, skill.id)

  <li class="skill-line" class.optional={not skill.is_required}>
    <span>
      {skill.name} if not skill.is_required { <small>" (bonus)"</small> }
    </span>
    if @found is :untested and candidate.exceptions.has(skill.id) {
      <span class="excepted"><Icon name={icons.signature}/>"Exception"</span>
    } else {
      <Scale scores={scores(candidate, skill.id)}/>
    }
    <FindingChip found={@found}/>
  </li>
}
