// Compares renames with a plain model that's written from README.md, and shares no code with them.
import ./candidate { CandidateId }
import ./helpers { booking_of, judge, optional }
import ./interviewer { Interviewer }
import ./job { JobId }
import ./jobs { Jobs, add_job, change_job, rename_interviewer, try_rename }
import ./setup
import ./spellings { Style }

type Desk = north | south | east
type Slot = Int where 0 <= it <= 3  // Each is ten minutes after the last, and a booking lasts 15.

// These are four people, though each is only an accent or a space away from the first.
table Name | text: Str {
  plain    | "li na o'riz"
  acute    | "li\u{301} na o'riz"
  dotted   | "li na o'riż"
  joined   | "lina o'riz"
}

data Spelling { name: Name, style: Style }

// One job's interviewer, who may have one booking. Its id is its place in the model's list.
data Entry { desk: Desk, spelling: Spelling, slot: Slot? }

fn Spelling.typed(self) -> Text { @style.typed(@name.text) }

// No job lists someone twice, and nobody is in two places.
fn is_sound(model: [Entry]) -> Bool {
  for at, a in model {
    for b in model[..at].filter(it => it.spelling.name == a.spelling.name) {
      if a.desk == b.desk { return false }
      if a.slot is some(one) and b.slot is some(other) and (one - other).abs() < 2 { return false }
    }
  }

  true
}

fn jobs_of(model: [Entry]) -> Jobs {
  var all: Jobs = []
  for desk in Desk.all { add_job(edit all, JobId(desk.name), desk.name, 1) }
  for at, entry in model {
    id = "{at}"
    person = Interviewer { ..judge(id, ["SQL"]), name: entry.spelling.typed() }
    change_job(edit all, JobId(entry.desk.name), job => {
      job.put_skill(optional("SQL"))
      job.add_candidate(CandidateId(id), id, "")
      setup.save_interviewer(edit job, person)
      if entry.slot is some(slot) { job.put_booking(booking_of(id, id, slot * 10, ["SQL"])) }
    })
  }

  all
}

test "adding and renaming agree with a plain model" (rounds: List<(Entry, Spelling, Spelling)>) {
  var model = List<Entry>()
  for (entry, was, now) in rounds {
    if is_sound(model + [entry]) {
      model.push(entry)
    } else {
      expect jobs_of(model + [entry]) fails _
    }

    var all: Jobs = jobs_of(model)
    wanted =
      model.map(it => if it.spelling.name == was.name { Entry { ..it, spelling: now } } else { it })
    if is_sound(wanted) {
      try_rename(all, was.typed(), now.typed())
      rename_interviewer(edit all, was.typed(), now.typed())
      model = wanted
    } else {
      expect try_rename(all, was.typed(), now.typed()) fails _
      expect rename_interviewer(edit all, was.typed(), now.typed()) fails _
    }

    expect all == jobs_of(model)
  }
}
