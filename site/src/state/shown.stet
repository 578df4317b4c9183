// The job that this tab is showing.
import storage
import ../rules/job { Job, JobId }
import ./saved_jobs

// A tab opens on the job that was picked last, and after that doesn't follow other tabs.
live last_picked = storage.slot<Text>("last-job", "")
var picked: JobId? = JobId(@last_picked.value)

pub live job: Job? = saved_jobs.jobs.get(saved_jobs.jobs.find_where(it => it.id == @picked) else 0)

// If the picked job is gone, the tab keeps to the one that it shows instead, even once that's no
// longer the first.
task keep_to_shown_job {
  run while @picked != @job?.id

  @picked = @job?.id
}

pub fn pick(id: JobId) {
  @picked = id
  @last_picked.set(Text(id))
}
