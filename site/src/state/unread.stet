// Saved text that the page couldn't read. It stays in the jobs' place until the next save, when the
// slot copies it to "jobs.unread", or to "jobs.unread.2" and so on if that's taken.
import storage
import ./saved_jobs { jobs_key }

// There's seldom more than one.
pub var texts = stored_texts()
pub live can_discard = not saved_jobs.is_unreadable

live other_tabs = storage.watch(jobs_key, on.outside_change: read_again())

// `watch` doesn't hear this tab's own saves.
task follow_saves {
  restart on saved_jobs.jobs, saved_jobs.is_unreadable

  read_again()
}

// Takes the texts that were asked about, since another may have been set aside after the question.
pub fn discard(unwanted: [Text]) {
  // The present jobs are left alone.
  claim before Storage.set(_, key, _) { key.starts_with("jobs.unread") }

  for key in keys_of_copies() {
    if Storage.get(:local, key) is some(text) and unwanted.has(text) {
      _ = Storage.set(:local, key, none)  // If the browser refuses, the notice stays.
    }
  }

  read_again()
}

fn read_again() { @texts = stored_texts() }

fn stored_texts() -> List<Text> {
  var keys = keys_of_copies()
  if saved_jobs.is_unreadable { keys.push(jobs_key) }
  keys.filter_map(key => Storage.get(:local, key))
}

fn keys_of_copies() -> List<Text> {
  Storage.keys(:local).filter(key => key.starts_with("{jobs_key}.unread"))
}
