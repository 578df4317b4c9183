// All of the jobs, with the one rule that spans them: no interviewer is in two bookings at once.
must only panic explicitly

import ./booking { Booking }
import ./job { Job, JobId, Openings, Refusal }
import ./words { Words, is_same_name }

pub type Jobs = List<Job>
  where every later in 0..it.size {
    every earlier in 0..later { are_apart(it[earlier], it[later]) }
  }

// Interviewers in different jobs are one person if their names are the same. Candidates never are.
fn is_in_the_way(job: Job, booking: Booking, changed: Job) -> Bool {
  changed.bookings.any(
    it => it.overlaps(booking)
      and is_same_name(
        changed.interviewer_name(it.interviewer),
        job.interviewer_name(booking.interviewer),
      )
  )
}

fn are_apart(a: Job, b: Job) -> Bool { not a.bookings.any(it => is_in_the_way(a, it, b)) }

pub fn add_job(edit jobs: Jobs, id: JobId, title: Words, openings: Openings) {
  claim identical(jobs, old jobs + [Job(id, title, openings)])

  // allow(slow-guard): A booking goes once it's rated, so there are few at a time.
  jobs.push(Job(id, title, openings))
}

pub fn remove_job(edit jobs: Jobs, id: JobId) {
  claim identical(jobs, (old jobs).filter(it => it.id != id))

  // allow(slow-guard): As above.
  jobs.retain(it => it.id != id)
}

// Every change to a job comes through here. It's refused only if it clashes with another job.
pub fn put_job(edit jobs: Jobs, at: Size, changed: Job) {
  require at < jobs.size
  claim fails
    == any position, other in old jobs { position != at and not are_apart(other, changed) }
  claim if fails { identical(jobs, old jobs) } else { identical(jobs[at], changed) }
  claim jobs.size == old jobs.size
  claim every position, other in old jobs { position == at or identical(jobs[position], other) }

  for position, other in jobs {
    if position == at { continue }
    if other.bookings.first_where(it => is_in_the_way(other, it, changed)) is some(booking) {
      fail Refusal.clash(other.named(booking))
    }
  }

  // allow(slow-guard): As above.
  jobs[at] = changed
}

pub fn change_job(edit jobs: Jobs, id: JobId, make_change: pure fn(edit Job) fails Refusal) {
  at = jobs.find_where(it => it.id == id) else fail Refusal.not_found
  var changed = copy jobs[at]
  make_change(edit changed)
  put_job(edit jobs, at, changed)
}
