// The jobs, which are saved in the browser, and the one that this tab is showing.
import storage
import ../content/sample
import ../rules/job { Job, JobId }

live saved = storage.slot("jobs", sample.jobs())

pub live jobs = @saved.value
pub live job: Job? = @jobs.first()
