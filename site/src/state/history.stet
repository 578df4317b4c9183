// Undo and Redo, and the message that offers to undo a change.
import extra/undo { History }
import widgets/toasts
import ../rules/job { Job, JobId }
import ../rules/jobs { Jobs, was_anyone_renamed }
import ./saved_jobs
import ./shown

var steps = History<Jobs>.new(max_steps: 100)

pub live can_undo = @steps.can_undo()
pub live can_redo = @steps.can_redo()

// Makes a step of the change that was just saved, and announces `news` unless that's empty.
internal fn record(take before: Jobs, news: Str) {
  @steps.record(before)
  announce(news)
}

// Called when another tab has saved. Undo puts back every job as it was, so it would erase that.
internal fn forget() {
  announce.stop()
  @steps.clear()
}

// Each change takes away the last one's toast, so its Undo can't take back the wrong thing.
action announce(news: Text) {
  restart if running

  if news != "" and await toasts.show_with_button(news, "Undo", duration: 6s) { step_back() }
}

fn step_back() {
  if saved_jobs.catch_up() { return }
  var all: Jobs = copy saved_jobs.jobs
  if @steps.undo(edit all) { return_to(all) }
}

pub fn undo() {
  announce.stop()
  step_back()
}

pub fn redo() {
  if saved_jobs.catch_up() { return }
  var all: Jobs = copy saved_jobs.jobs
  if @steps.redo(edit all) { return_to(all) }
}

// Saves the jobs of another step, and shows one that this changes, so that nothing is undone out of
// sight.
fn return_to(all: Jobs) {
  affected = job_to_show(saved_jobs.jobs, all, shown.job)
  saved_jobs.overwrite(all)
  if affected is some(id) { shown.pick(id) }
}

// That's the first job that differs. But a rename can reach several, and is already in sight if the
// one that's showing is among them.
fn job_to_show(before: Jobs, after: Jobs, showing: Job?) -> JobId? {
  if showing is some(job) and after.any(it => was_anyone_renamed(job, it)) { return none }
  after.first_where(it => not before.has(it))?.id
}
