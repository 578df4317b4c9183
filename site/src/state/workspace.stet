// Every edit to the jobs comes through here, to be saved or refused, or just tried out.
import page
import widgets/toasts
import ../content/sample
import ../rules/job { Job, JobId, Openings, Refusal }
import ../rules/jobs { Jobs }
import ../rules/words { Words }
import ./history
import ./refusals { explain }
import ./saved_jobs
import ./shown

pub fn add_job(title: Words, openings: Openings) -> Bool {
  id = JobId(page.uuid())
  was_added = change_jobs("", all => jobs.add_job(edit all, id, title, openings))
  if was_added { shown.pick(id) }
  was_added
}

pub fn remove_job(id: JobId) {
  change_jobs("The job was deleted.", all => jobs.remove_job(edit all, id))
}

pub fn start_over() {
  change_jobs("The sample is back.", all => all = sample.jobs())
}

pub fn rename_interviewer(was: Str, name: Words) -> Bool {
  count = jobs.count_listing(saved_jobs.jobs, was)
  change_jobs(
    "{was} was renamed to {name} in {count.with_noun("job", "jobs")}.",
    all => jobs.rename_interviewer(edit all, was, name),
  )
}

// Says why `rename_interviewer` would refuse this, without making the change.
pub fn objection_to_rename(was: Str, name: Words) -> Text? {
  jobs.try_rename(saved_jobs.jobs, was, name) catch refusal { return explain(refusal) }
  none
}

// Changes the job that's showing, and announces `news` unless that's empty. If the rules refuse
// the change, this says why and returns false.
pub fn change(news: Str, make_change: pure fn(edit Job) fails Refusal) -> ignorable Bool {
  id = copy (shown.job?.id else return false)
  change_jobs(news, all => jobs.change_job(edit all, id, make_change))
}

// Says why `change` would refuse this, without making it.
pub fn objection(make_change: pure fn(edit Job) fails Refusal) -> Text? {
  var all: Jobs = copy saved_jobs.jobs
  jobs.change_job(edit all, try shown.job?.id, make_change) catch refusal {
    return explain(refusal)
  }

  none
}

fn change_jobs(news: Str, make_change: pure fn(edit Jobs) fails Refusal) -> ignorable Bool {
  if saved_jobs.catch_up() { return false }
  before = copy saved_jobs.jobs
  saved_jobs.save_change(make_change) catch refusal {
    toasts.show(explain(refusal), kind: :warning)
    return false
  }

  if before != saved_jobs.jobs { history.record(before, news) }
  true
}
