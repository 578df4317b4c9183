// The jobs, which are saved in the browser, and the one that this tab is showing.
import json
import page
import router
import storage
import extra/undo { History }
import widgets/toasts
import ../content/sample
import ../rules/job { Job, JobId, NamedBooking, Openings, Refusal }
import ../rules/jobs as all_jobs { Jobs }
import ../rules/words { Words, is_same_name, look_alike }

pub const jobs_key = "jobs"

// Undo puts back every job as it was, so it would erase what another tab has done since.
live saved = storage.slot<Jobs>(jobs_key, sample.jobs(), on.outside_change: forget_history())
var history = History<Jobs>.new(max_steps: 100)

// From a failed save until one works, the slot keeps this tab's jobs and ignores other tabs. So
// this tab watches the stored text itself, and what another has saved stands in for the slot's.
live other_tabs = storage.watch(jobs_key, on.outside_change: _ = adopt_missed_save())
var last_seen_text: Text? = none
var adopted: Jobs? = none

// A tab opens on the job that was picked last, and after that doesn't follow other tabs.
live last_picked = storage.slot<Text>("last-job", "")
var picked: JobId? = JobId(@last_picked.value)

pub live jobs: Jobs = @adopted else @saved.value
pub live job: Job? = @jobs.get(@jobs.find_where(it => it.id == @picked) else 0)
pub live is_unreadable = @saved.is_unreadable and @adopted is none
pub live can_undo = @history.can_undo()
pub live can_redo = @history.can_redo()

// A change that the browser wouldn't store lasts only as long as this tab.
task guard_unsaved_changes {
  run while @saved.has_failed and @adopted is none

  await router.ask_before_leaving("Discard the changes that couldn't be saved?")
}

// If the picked job is gone, the tab keeps to the one that it shows instead, even once that's no
// longer the first.
task keep_to_shown_job {
  run while @picked != @job?.id

  @picked = @job?.id
}

pub fn show(id: JobId) {
  @picked = id
  @last_picked.set(Text(id))
}

pub fn add_job(title: Words, openings: Openings) -> Bool {
  id = JobId(page.uuid())
  was_added = change_jobs("", all => all_jobs.add_job(edit all, id, title, openings))
  if was_added { show(id) }
  was_added
}

pub fn remove_job(id: JobId) {
  change_jobs("The job was deleted.", all => all_jobs.remove_job(edit all, id))
}

pub fn start_over() {
  change_jobs("The sample is back.", all => all = sample.jobs())
}

pub fn rename_interviewer(was: Str, name: Words) -> Bool {
  who = all_jobs.identify(@jobs, was)
  count = @jobs.count(it => it.lists(who))
  change_jobs(
    "{was} was renamed to {name} in {count.with_noun("job", "jobs")}.",
    all => all_jobs.rename_interviewer(edit all, was, name),
  )
}

// Says why `rename_interviewer` would refuse this, without making the change.
pub fn objection_to_rename(was: Str, name: Words) -> Text? {
  // This runs at each key, so don't compare all the bookings for a name that nobody else has.
  is_anothers = @jobs.any(
    job => job.panel.any(it => look_alike(it.name, name) and not is_same_name(it.name, was))
  )
  if not is_anothers { return none }

  var all: Jobs = copy @jobs
  all_jobs.rename_interviewer(edit all, was, name) catch refusal { return explain(refusal) }
  none
}

// Changes the job that's showing, and announces `news` unless that's empty. If the rules refuse
// the change, this says why and returns false.
pub fn change(news: Str, make_change: pure fn(edit Job) fails Refusal) -> ignorable Bool {
  id = copy (@job?.id else return false)
  change_jobs(news, all => all_jobs.change_job(edit all, id, make_change))
}

// Says why `change` would refuse this, without making it.
pub fn objection(make_change: pure fn(edit Job) fails Refusal) -> Text? {
  var all: Jobs = copy @jobs
  all_jobs.change_job(edit all, try @job?.id, make_change) catch refusal { return explain(refusal) }
  none
}

fn change_jobs(news: Str, make_change: pure fn(edit Jobs) fails Refusal) -> ignorable Bool {
  if catch_up() { return false }
  before = save(make_change) catch refusal {
    toasts.show(explain(refusal), kind: :warning)
    return false
  }

  if before != @jobs {
    @history.record(before)
    announce(news)
  }

  true
}

// Returns the jobs as they were.
fn save(make_change: pure fn(edit Jobs) fails Refusal) -> Jobs {
  was = copy @jobs
  if @saved.has_failed {
    // The slot would make the change to its own jobs, which may be out of date.
    var all: Jobs = copy was
    make_change(edit all)
    store(all)
  } else {
    @saved.change(all => make_change(edit all))
  }

  was
}

fn store(all: Jobs) {
  @adopted = none
  @saved.set(all)
}

table explain(refusal: Refusal) -> Text {
  :not_found               => "That's no longer here. It may have been removed in another tab."
  :unrated_skill           => "That would leave an offer with a required skill unrated, and no exception."
  :too_many_offers         => "That would leave more offers than openings."
  :no_offer_to_accept      => "Make an offer first. Only then can it be accepted."
  :has_left                => "They've dropped out, so bring them back first."
  :already_added           => "That candidate has already been added."
  :already_excepted        => "Someone has already signed an exception for that skill."
  :name_taken              => "That name is already on the list."
  :has_scorecards          => "Their name is on scorecards, so mark them as away instead."
  :empty_scorecard         => "Rate at least one skill."
  :clash(other)            => "That overlaps {describe(other)}."
  :already_booked          => "They already have a booking for one of those skills."
  :cannot_be_interviewed   => "They've been hired or have dropped out, so they can't be booked."
  :cannot_ask              => "That interviewer can't be asked about all of those skills."
  :has_bookings            => "They have bookings, so cancel those or give them to someone else first."
  :name_taken_in(title)    => "Someone else in {title} already has that name."
  :would_double_book(a, b) => "That name would make one person of two whose bookings overlap: {describe(a)}, and {describe(b)}. Move or cancel one first."
}

fn describe(it: NamedBooking) -> Text {
  "{it.interviewer} with {it.candidate} for {it.job}, on {it.booking.when()}"
}

// Each change takes away the last one's toast, so its Undo can't take back the wrong thing.
action announce(news: Text) {
  restart if running

  if news != "" and await toasts.show_with_button(news, "Undo", duration: 6s) { step_back() }
}

fn step_back() {
  if catch_up() { return }
  var all: Jobs = copy @jobs
  if @history.undo(edit all) { restore(all) }
}

pub fn undo() {
  announce.stop()
  step_back()
}

pub fn redo() {
  if catch_up() { return }
  var all: Jobs = copy @jobs
  if @history.redo(edit all) { restore(all) }
}

// Goes to the job that's affected, so that nothing is undone out of sight. A rename can affect
// several, and is already in sight if this is one of them.
fn restore(all: Jobs) {
  before = copy @jobs
  is_in_sight = @job is some(shown) and all.any(it => it.id == shown.id and has_rename(shown, it))
  store(all)
  if is_in_sight { return }
  if all.first_where(it => not before.has(it)) is some(affected) { show(affected.id) }
}

fn has_rename(was: Job, now: Job) -> Bool {
  was.panel.any(person => now.panel.any(it => it.id == person.id and it.name != person.name))
}

// A tab that the browser has frozen can miss another's changes, and a click on what it still shows
// could then erase them. If this tab was behind, this says so and returns true.
fn catch_up() -> Bool {
  shown = copy @jobs
  @saved.read_again()
  if not adopt_missed_save() and @jobs == shown { return false }

  toasts.show(
    "Another tab has changed things, so that wasn't done. This is the latest.",
    kind: :warning,
  )
  true
}

// If this tab's last save failed and another has saved since, this takes that tab's jobs, and
// returns true.
fn adopt_missed_save() -> Bool {
  earlier = replace(edit @last_seen_text, Storage.get(:local, jobs_key))
  if not @saved.has_failed or @last_seen_text == earlier { return false }

  // Emptied storage has nothing to lose, and the next save sets aside text that can't be read.
  text = @last_seen_text else return false
  theirs = json.try_decode<Jobs>(text) else return false

  // This stays until it's dismissed, since they're probably looking at the other tab.
  if @adopted is none {
    toasts.show(
      "Another tab has saved a change, so this tab's unsaved changes were dropped.",
      kind: :warning,
      duration: 0s,
    )
  }

  @adopted = theirs
  forget_history()
  true
}

fn forget_history() {
  announce.stop()
  @history.clear()
}
