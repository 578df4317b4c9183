// Compares renames with a plain model that's written from README.md, and shares no code with them.
import ./candidate { CandidateId }
import ./helpers { booking_of, judge, optional }
import ./interviewer { Interviewer }
import ./job { JobId }
import ./jobs { Jobs, add_job, change_job, rename_interviewer }
import ./setup

type Desk = north | south | east
type Name = ivo | jo | kit | lou
type Slot = Int where 0 <= it <= 3  // Each is ten minutes after the last, and a booking lasts 15.

data Spelling { name: Name, is_capitals: Bool }

// One job's interviewer, who may have one booking. Its id is its place in the model's list.
data Entry { desk: Desk, spelling: Spelling, slot: Slot? }

fn Spelling.typed(self) -> Text {
  if @is_capitals { @name.name.upper_ascii() } else { "{@name.name}" }
}

// No job lists someone twice, and nobody is in two places.
fn is_sound(model: [Entry]) -> Bool {
  for at, a in model {
    for b in model[..at].filter(it => it.spelling.name == a.spelling.name) {
      if a.desk == b.desk { return false }
      if a.slot is some(one) and b.slot is some(other) and (one - other).abs() < 2 { return false }
    }
  }

  true
}

fn jobs_of(model: [Entry]) -> Jobs {
  var all: Jobs = []
  for desk in Desk.all { add_job(edit all, JobId(desk.name), desk.name, 1) }
  for at, entry in model {
    id = "{at}"
    person = Interviewer { ..judge(id, ["SQL"]), name: entry.spelling.typed() }
    change_job(edit all, JobId(entry.desk.name), job => {
      job.put_skill(optional("SQL"))
      job.add_candidate(CandidateId(id), id, "")
      setup.save_interviewer(edit job, person)
      if entry.slot is some(slot) { job.put_booking(booking_of(id, id, slot * 10, ["SQL"])) }
    })
  }

  all
}

test "renames agree with a plain model" (rounds: List<(Entry, Spelling, Spelling)>) {
  var model = List<Entry>()
  for (entry, was, now) in rounds {
    if is_sound(model + [entry]) { model.push(entry) }
    var all: Jobs = jobs_of(model)
    wanted =
      model.map(it => if it.spelling.name == was.name { Entry { ..it, spelling: now } } else { it })
    if is_sound(wanted) {
      rename_interviewer(edit all, was.typed(), now.typed())
      model = wanted
    } else {
      expect rename_interviewer(edit all, was.typed(), now.typed()) fails _
    }

    expect all == jobs_of(model)
  }
}
