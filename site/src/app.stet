// A hiring board that shows what's known about each candidate, and what nobody has asked yet.
import widgets/dialog { ConfirmDialog }
import widgets/shortcuts { Command, Listener }
import widgets/toasts { ToastList }
import widgets/tooltips { Tooltips }
import ./rules/job { Job }
import ./state/history
import ./state/saved_jobs
import ./state/shown
import ./state/unread
import ./state/workspace
import ./views/job_page { JobPage }
import ./views/top_bar { TopBar }
import ./views/unread_notice { UnreadNotice }

// Undo doesn't outlast a reload, so nothing on the page throws records away without asking.
claim before Job.remove_candidate(_, _) { dialog.confirm returned true }
claim before Job.remove_skill(_, _) { dialog.confirm returned true }
claim before workspace.remove_job(_) { dialog.confirm returned true }
claim before workspace.start_over() { dialog.confirm returned true }
claim before unread.discard(_) { dialog.confirm returned true }

// A tab saves only after it has looked for another tab's changes, and found that it missed none.
claim before saved_jobs.save_change(_) { saved_jobs.catch_up returned false }
claim before saved_jobs.overwrite(_) { saved_jobs.catch_up returned false }

// Nothing goes around the claims above, by writing to storage, the jobs or their history itself.
claim never uses Storage.set except [
  saved_jobs.save_change,
  saved_jobs.overwrite,
  shown.pick,
  unread.discard,
]

claim never uses saved_jobs.save_change except [workspace.change_jobs]
claim never uses saved_jobs.overwrite except [saved_jobs.save_change, history.return_to]
claim never uses history.record except [workspace.change_jobs]

type Shortcut = undo | redo

const commands = [
  Command { id: Shortcut.undo, label: "Undo", keys: "mod+z" },
  Command { id: Shortcut.redo, label: "Redo", keys: "mod+shift+z" },
]

view Page() {
  var listener = Listener()

  <div
    on.keydown={match @listener.press(event, commands) {
      some(:undo) => history.undo()
      some(:redo) => history.redo()
      none => {}
    }}
  >
    <TopBar/>
    <UnreadNotice/>
    if shown.job is some(job) {
      <JobPage key={job.id} job={job}/>
    } else {
      <main class="flow narrow">
        <h1>"No jobs yet"</h1>
        <p>"Open the Jobs menu above to add one, or to bring back the sample."</p>
      </main>
    }
    <ConfirmDialog/>
    <ToastList/>
    <Tooltips/>
  </div>
}
