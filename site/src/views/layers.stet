// Draws whatever is open on top of the page.
import ../rules/job { Job }
import ../state/overlays
import ./offer_check { OfferCheck }
import ./profile { Profile }
import ./scorecard_form { ScorecardForm }

pub view Layers(job: Job) {
  if overlays.profile is some(id) and job.candidate(id) is some(candidate) {
    <Profile key={id} job={job} candidate={candidate}/>
  }
  if overlays.form is some((id, form)) and job.candidate(id) is some(candidate) {
    match form {
      :scorecard(agenda) => <ScorecardForm job={job} candidate={candidate} agenda={agenda}/>
      :offer => <OfferCheck job={job} candidate={candidate}/>
    }
  }
}
