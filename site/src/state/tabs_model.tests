// Compares a tab with a plain model that's written from README.md, while storage fills and empties,
// and another tab saves.
import test_tabs { css }
import ../rules/helpers { job_with, judge }
import ../rules/interviewer { Interviewer }
import ../rules/job { Job }
import ../testing/steps { as_saved, open_saved }

with test_tabs

type Person = ivo | jo
type Press = away(Person) | undo | redo

// A frozen tab doesn't hear of the other's save.
type Elsewhere = nothing | heard_save | unheard_save

// The other tab gives the job a new title each time, and this one marks people as away.
data Board { title: Int = 0, away: List<Bool> = [false, false] }

data Model {
  stored: Board = Board {},
  shown: Board = Board {},
  undone: List<Board> = [],
  earlier: List<Board> = [],
  has_unsaved: Bool = false,
  times_dropped: Int = 0,
}

fn Model.is_behind(self) -> Bool { @shown.title != @stored.title }

fn Model.catch_up(edit self) {
  times_dropped = @times_dropped + if @has_unsaved { 1 } else { 0 }
  self = Model { stored: @stored, shown: @stored, times_dropped }
}

fn Model.press(edit self, press: Press, is_full: Bool) {
  if @is_behind() { return @catch_up() }
  was = copy @shown
  match press {
    :away(person) => {
      @shown.away[Int(person)] = not was.away[Int(person)]
      @earlier.push(was)
      @undone.clear()
    }
    :undo => {
      @shown = @earlier.pop() else return
      @undone.push(was)
    }
    :redo => {
      @shown = @undone.pop() else return
      @earlier.push(was)
    }
  }

  if not is_full { @stored = @shown }
  @has_unsaved = @shown != @stored
}

fn text_of(board: Board) -> Text {
  var job: Job = job_with([], [])
  job.title = "Job {board.title}"
  job.panel =
    Person.all.map(it => Interviewer { ..judge(it.name, []), is_away: board.away[Int(it)] })
  as_saved(job)
}

test "a tab never saves over another's change, and otherwise keeps its own" (
  rounds: [(Elsewhere, Press, Bool); 8],
) {
  set_time_limit(120s)
  var model = Model {}
  tab = open_saved(text_of(model.stored))
  for (elsewhere, press, is_full) in rounds {
    if elsewhere != :nothing {
      model.stored.title += 1
      tab.store(:local, "jobs", text_of(model.stored), is_heard: elsewhere == :heard_save)
      if elsewhere == :heard_save { model.catch_up() }
    }

    tab.set_storage_full(is_full)
    match press {
      :away(person) => tab.click("Away: {person.name}")
      :undo => tab.press_in("Away: ivo", "ctrl+z")
      :redo => tab.press_in("Away: ivo", "ctrl+shift+z")
    }

    tab.set_storage_full(false)
    model.press(press, is_full)
    expect tab.stored(:local, "jobs") == text_of(model.stored)
    expect tab.texts(css("h1")) == ["Job {model.shown.title}"]
    expect Person.all.map(it => tab.is_checked("Away: {it.name}")) == model.shown.away
    expect tab.count(css(".toast"), showing: "unsaved changes were dropped") == model.times_dropped
  }
}
