// This job's bookings, and who still needs one. No rating shows here.
import ../rules/booking { Booking }
import ../rules/job { Job }
import ../rules/schedule { needing_a_booking, timetable }
import ../state/overlays
import ../state/wall_clock
import ./booked { BookingCard }
import ./wording { asked_skills, skill_list }

pub view Schedule(job: Job) {
  var picked = ""

  // Another tab may remove whoever was picked, and then everyone's bookings show.
  live only = job.panel.first_where(person => Text(person.id) == @picked)?.id
  live listed = timetable(job, @only, wall_clock.now)

  <section class="paper" tabindex="-1">
    <header>
      <h2>"Bookings"</h2>
      <select
        aria-label="Whose bookings"
        value={if @only is none { "" } else { @picked }}
        on.change={@picked = value}
      >
        <option value="">"Everyone"</option>
        for person in job.panel { <option value={Text(person.id)}>{person.name}</option> }
      </select>
    </header>
    if @listed.owed.is_empty() and @listed.ahead.is_empty() {
      <p class="muted">
        if @only is some(id) {
          "{job.interviewer_name(id)} has no bookings in this job."
        } else {
          "Nothing is booked. Open a candidate to book their proposed interview."
        }
      </p>
    }
    <Group title="Scorecard owed" job={job} bookings={@listed.owed}/>
    <Group title="Coming up" job={job} bookings={@listed.ahead}/>
  </section>
  <NeedsBooking job={job}/>
}

view Group(title: Str, job: Job, bookings: [Booking]) {
  if bookings.is_empty() { return }
  <div role="group" aria-label={title}>
    <h3>{title}</h3>
    <div class="bookings">
      for booking in bookings {
        <BookingCard job={job} booking={booking}>
          <p class="muted">
            {skill_list(asked_skills(job, booking.questions).map(((skill, _)) => skill))}
          </p>
        </BookingCard>
      }
    </div>
  </div>
}

view NeedsBooking(job: Job) {
  live waiting = needing_a_booking(job)

  <section class="paper" tabindex="-1">
    <hgroup>
      <h2>"Needs a booking"</h2>
      <p>
        if @waiting.is_empty() {
          "Nobody in Screening or Interviews is waiting for one."
        } else {
          "They have a required skill still to settle, and nothing booked."
        }
      </p>
    </hgroup>
    if not @waiting.is_empty() {
      <ul class="list waiting">
        for candidate in @waiting {
          <li>
            <button class="link" on.click={overlays.open_profile(candidate.id)}>
              {candidate.name}
            </button>
            <span class="muted end">{candidate.stage.label}</span>
          </li>
        }
      </ul>
    }
  </section>
}
