// The jobs, as this tab knows them. This saves them in the browser, follows other tabs' saves, and
// recovers when a save fails.
import json
import router
import storage
import widgets/toasts
import ../content/sample
import ../rules/job { Refusal }
import ../rules/jobs { Jobs }
import ./history

pub const jobs_key = "jobs"

live slot = storage.slot<Jobs>(jobs_key, sample.jobs(), on.outside_change: history.forget())

// Where the real jobs are. The slot usually follows other tabs by itself. But from a failed save
// until one works, it keeps this tab's jobs and ignores theirs, so this file has to watch for them.
type Source =
  | storage    // The last save worked, and the slot has what's stored.
  | this_tab   // The last save failed, and the slot has changes that aren't stored anywhere.
  | other_tab  // Another tab has saved since then, and wins. `adopted` has its jobs.

var adopted: Jobs? = none

live source: Source = if @adopted is not none {
  :other_tab
} else if @slot.has_failed {
  :this_tab
} else {
  :storage
}

pub live jobs: Jobs = @adopted else @slot.value
pub live is_unreadable = @slot.is_unreadable and @source != :other_tab

task guard_unsaved_changes {
  run while @source == :this_tab

  await router.ask_before_leaving("Discard the changes that couldn't be saved?")
}

// Makes a change to the jobs, and saves them. Call `catch_up` first.
internal fn save_change(make_change: pure fn(edit Jobs) fails Refusal) {
  if @source == :storage {
    @slot.change(all => make_change(edit all))
  } else {
    // The slot would make the change to its own jobs, which may be out of date.
    var all: Jobs = copy @jobs
    make_change(edit all)
    overwrite(all)
  }
}

// Saves these in place of all the jobs. Call `catch_up` first.
internal fn overwrite(all: Jobs) {
  @adopted = none
  @slot.set(all)
}

// A tab that the browser has frozen can miss another's changes, and a click on what it still shows
// could then erase them. If this tab was behind, this says so and returns true.
internal fn catch_up() -> Bool {
  shown = copy @jobs
  @slot.read_again()
  was_adopted = adopt_if_missed(note_stored_text())
  if not was_adopted and @jobs == shown { return false }

  toasts.show(
    "Another tab has changed things, so that wasn't done. This is the latest.",
    kind: :warning,
  )
  true
}

live other_tabs =
  storage.watch(jobs_key, on.outside_change: _ = adopt_if_missed(note_stored_text()))

var last_noted_text: Text? = none

// Remembers the text that's stored now, and returns it if it's new since the last call. `catch_up`
// calls this before every save, so after one that failed, a new text can only be another tab's.
fn note_stored_text() -> Text? {
  earlier = replace(edit @last_noted_text, Storage.get(:local, jobs_key))
  if @last_noted_text == earlier { none } else { @last_noted_text }
}

// Takes the jobs from a new text that the slot has ignored, and returns whether it did.
fn adopt_if_missed(new_text: Text?) -> Bool {
  if @source == :storage { return false }

  // Emptied storage has nothing to lose, and the next save sets aside text that can't be read.
  text = new_text else return false
  theirs = json.try_decode<Jobs>(text) else return false

  // This stays until it's dismissed, since they're probably looking at the other tab.
  if @source == :this_tab {
    toasts.show(
      "Another tab has saved a change, so this tab's unsaved changes were dropped.",
      kind: :warning,
      duration: 0s,
    )
  }

  @adopted = theirs
  history.forget()
  true
}
