// Saved text that the page couldn't read. It stays in the jobs' place until the next save, when the
// slot copies it to "jobs.unread", or to "jobs.unread.2" and so on if that's taken.
import storage
import ./workspace { jobs_key }

// There's seldom more than one.
pub var texts = stored_texts()

live other_tabs = storage.watch(jobs_key, on.outside_change: read_again())

// `watch` doesn't hear this tab's own saves.
task follow_saves {
  restart on workspace.jobs, workspace.is_unreadable

  read_again()
}

fn read_again() { @texts = stored_texts() }

fn stored_texts() -> List<Text> {
  var keys = keys_of_copies()
  if workspace.is_unreadable { keys.push(jobs_key) }
  keys.filter_map(key => Storage.get(:local, key))
}

fn keys_of_copies() -> List<Text> {
  Storage.keys(:local).filter(key => key.starts_with("{jobs_key}.unread"))
}
