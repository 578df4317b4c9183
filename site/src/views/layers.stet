// Draws whatever is open on top of the page.
import ../rules/job { Job }
import ../state/overlays
import ./booking_form { BookingForm }
import ./candidate_forms { DetailsForm, DropOutForm }
import ./offer_check { OfferCheck }
import ./profile { Profile }
import ./scorecard_form { ScorecardForm }

pub view Layers(job: Job) {
  live subject = overlays.form.map(((id, _)) => id) else overlays.profile

  // Otherwise an Undo that brought the candidate back would open their dialogs again.
  task close_when_gone {
    run while @subject is some(id) and job.candidate(id) is none

    overlays.close_all()
  }

  if overlays.profile is some(id) and job.candidate(id) is some(candidate) {
    <Profile key={id} job={job} candidate={candidate}/>
  }
  if overlays.form is some((id, form)) and job.candidate(id) is some(candidate) {
    match form {
      :scorecard(agenda) => <ScorecardForm
        key={id}
        job={job}
        candidate={candidate}
        agenda={agenda}
      />
      :booking(agenda) => <BookingForm key={id} job={job} candidate={candidate} agenda={agenda}/>
      :details => <DetailsForm key={id} candidate={candidate} on.close={overlays.close_form()}/>
      :drop_out => <DropOutForm candidate={candidate}/>
      :offer(before) => <OfferCheck key={id} job={job} candidate={candidate} before={before}/>
    }
  }
}
