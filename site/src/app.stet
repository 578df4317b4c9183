// A hiring board that shows what's known about each candidate, and what nobody has asked yet.
import ./state/workspace
import ./views/job_page { JobPage }

view Page() {
  if workspace.job is some(job) { <JobPage key={job.id} job={job}/> }
}
