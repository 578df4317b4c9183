// A booking and its actions. No rating shows here.
import ../rules/booking { Booking }
import ../rules/candidate { Candidate }
import ../rules/job { Job }
import ../rules/schedule
import ../state/bookings
import ../state/overlays { Agenda }
import ../state/wall_clock
import ./brief { CopyBrief }
import ./wording { asked_skills }

pub view CandidateBookings(job: Job, candidate: Candidate) {
  live booked = schedule.of_candidate(job, candidate.id)

  if @booked.is_empty() { return }
  <section class="booked">
    <h3>"Booked"</h3>
    for booking in @booked {
      <BookingCard job={job} booking={booking}>
        for (skill, question) in asked_skills(job, booking.questions) key skill.id {
          <p class="asked"><strong>{skill.name}</strong> <q>{question}</q></p>
        }
      </BookingCard>
    }
  </section>
}

// `children` says what it covers.
pub view BookingCard(job: Job, booking: Booking, children: view()) {
  live names = job.named(booking)
  live people = "{@names.interviewer} with {@names.candidate}"
  live agenda = Agenda {
    interviewer: booking.interviewer,
    questions: booking.questions,
    booking: booking.id,
  }

  <article class="booking">
    <header>
      <h4>{@people}</h4>
      <p class="when">{booking.when()}</p>
      <BookingFlags job={job} booking={booking}/>
    </header>
    children()
    <footer class="row">
      <button
        class="small"
        class.primary={booking.is_owed(wall_clock.now)}
        aria-label="Enter ratings: {@people}"
        on.click={overlays.open_form(booking.candidate, :scorecard(@agenda))}
      >
        "Enter ratings"
      </button>
      <CopyBrief
        aria-label="Copy brief: {@people}"
        title="{@people}, {booking.minutes()} min\n{booking.when()}"
        topics={asked_skills(job, booking.questions)}
      />
      <button
        class="ghost small"
        aria-label="Change: {@people}"
        on.click={overlays.open_form(booking.candidate, :booking(@agenda))}
      >
        "Change"
      </button>
      <button
        class="ghost small"
        aria-label="Cancel booking: {@people}"
        on.click={bookings.cancel(booking.id)}
      >
        "Cancel booking"
      </button>
    </footer>
  </article>
}

pub view BookingFlags(job: Job, booking: Booking) {
  live name = job.interviewer_name(booking.interviewer)

  if booking.is_owed(wall_clock.now) { <span class="flag">"{@name} owes a scorecard"</span> }
  if job.panel.any(person => person.id == booking.interviewer and person.is_away) {
    <span class="flag">"{@name} is away"</span>
  }
}
