// Draws whatever is open on top of the page.
import ../rules/job { Job }
import ../state/overlays
import ./offer_check { OfferCheck }

pub view Layers(job: Job) {
  if overlays.form is some((id, form)) and job.candidate(id) is some(candidate) {
    match form {
      :offer => <OfferCheck job={job} candidate={candidate}/>
    }
  }
}
