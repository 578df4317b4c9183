import page
import ../rules/booking { Booking, BookingId, minutes_per_skill }
import ../rules/candidate { Candidate }
import ../rules/clock_time { date_of, read_clock_time, time_text }
import ../rules/job { Job }
import ../rules/schedule { able_interviewers }
import ../state/bookings
import ../state/overlays { Agenda }
import ./field_draft { field_draft }
import ./form_dialog { FormDialog }
import ./wording { asked_skills, skill_list }

// Books a proposed interview, or changes the booking that the agenda comes from.
pub view BookingForm(job: Job, candidate: Candidate, agenda: Agenda) {
  var id = agenda.booking else BookingId(page.uuid())
  live saved: Booking? = job.booking(@id)

  // Another tab may delete a skill while this is open.
  live skills = asked_skills(job, @saved?.questions else agenda.questions)
  live questions = Map.of(@skills, ((skill, question)) => (skill.id, question))
  live able = able_interviewers(job, candidate.id, @questions.keys())
  live choices = job.panel.filter(person => person.id == @saved?.interviewer or @able.has(person))

  live date = field_draft(@saved.map(it => "{date_of(it.start)}") else "")
  live time = field_draft(@saved.map(it => time_text(it.start)) else "")
  live who = field_draft(
    @saved.map(it => Text(it.interviewer)) else agenda.interviewer.map(it => Text(it)) else ""
  )
  live interviewer = @choices.first_where(person => Text(person.id) == @who.value)?.id

  fn entered() -> Booking? {
    Booking {
      id: @id,
      candidate: candidate.id,
      interviewer: try @interviewer,
      start: try read_clock_time(@date.value, @time.value),
      questions: @questions,
    }
  }

  live objection: Text? = if entered() is some(booking) {
    bookings.objection(booking)
  } else {
    none
  }

  // Saving what's already there would leave a step to undo, with nothing to see.
  fn save() {
    booking = entered() else return
    if booking == @saved or bookings.save(booking) { overlays.close_form() }
  }

  task close_when_gone {
    run while not candidate.can_be_interviewed()
      or @skills.is_empty()
      or (agenda.booking is not none and @saved is none)

    overlays.close_form()
  }

  <FormDialog
    title={
      if agenda.booking is none {
        "Book {candidate.name}"
      } else {
        "Change the booking for {candidate.name}"
      }
    }
    has_entries={@date.is_changed or @time.is_changed or @who.is_changed}
    on.close={overlays.close_form()}
  >
    <p class="muted">
      "{@skills.size * minutes_per_skill} min on {skill_list(@skills.map(((skill, _)) => skill))}"
    </p>
    <form on.submit={save()}>
      <div class="when">
        <label>
          "Date"
          <input
            type="date"
            autofocus
            max="9999-12-31"
            value={@date.value}
            on.input={@date.set(value)}
          />
        </label>
        <label>
          "Start time" <input type="time" value={@time.value} on.input={@time.set(value)}/>
        </label>
      </div>
      <label>
        "Interviewer"
        <select
          value={if @interviewer is none { "" } else { @who.value }}
          on.change={@who.set(value)}
        >
          if @interviewer is none { <option value="">"Choose…"</option> }
          for person in @choices {
            <option value={Text(person.id)}>
              {person.name} if person.is_away { " (away)" }
            </option>
          }
        </select>
      </label>
      if @objection is some(why) { <p class="alert danger" role="alert">{why}</p> }
      <footer>
        <button type="button" on.click={overlays.close_form()}>"Cancel"</button>
        <button class="primary" disabled={entered() is none or @objection is not none}>
          "Save booking"
        </button>
      </footer>
    </form>
  </FormDialog>
}
