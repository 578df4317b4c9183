// All of the jobs, with the one rule that spans them: no interviewer is in two bookings at once.
must only panic explicitly

// Renaming has to keep that rule too, and uses the private checks below.
part renaming

import ./booking { Booking }
import ./interviewer { Identity }
import ./job { Job, JobId, Openings, Refusal }
import ./names { is_same_person, is_same_spelling }
import ./words { Words }

// The type is checked whenever saved jobs are read, so it can only ask what older saves kept to
// (see names.stet). The whole rule is kept by each change, which claims to make no new clash.
pub type Jobs = List<Job>
  where every later in 0..it.size {
    every earlier in 0..later { are_apart_as_spelled(it[earlier], it[later]) }
  }

// Whether two jobs' bookings need one interviewer at once. Two jobs never share a candidate.
fn is_clash(a: Job, in_a: Booking, b: Job, in_b: Booking) -> Bool {
  in_a.overlaps(in_b)
    and is_same_person(a.interviewer_name(in_a.interviewer), b.interviewer_name(in_b.interviewer))
}

// The kind of clash that not even an older save can have.
fn is_clash_as_spelled(a: Job, in_a: Booking, b: Job, in_b: Booking) -> Bool {
  in_a.overlaps(in_b)
    and is_same_spelling(a.interviewer_name(in_a.interviewer), b.interviewer_name(in_b.interviewer))
}

fn are_apart_as_spelled(a: Job, b: Job) -> Bool {
  a.bookings.all(in_a => b.bookings.all(in_b => not is_clash_as_spelled(a, in_a, b, in_b)))
}

// Even in an older save, no minute has one spelling of a name in a booking of each of two jobs.
pub proof fn nobody_is_in_two_jobs_at_once(jobs: Jobs, earlier: Size, later: Size, minute: Int) {
  require earlier < later < jobs.size

  spec a = jobs[earlier]
  spec b = jobs[later]
  claim every in_a in a.bookings {
    every in_b in b.bookings {
      if in_a.start <= minute < in_a.end() and in_b.start <= minute < in_b.end() {
        not is_same_spelling(
          a.interviewer_name(in_a.interviewer),
          b.interviewer_name(in_b.interviewer),
        )
      }
    }
  }
}

pub fn add_job(edit jobs: Jobs, id: JobId, title: Words, openings: Openings) {
  claim identical(jobs, old jobs + [Job(id, title, openings)])

  // allow(slow-guard): A booking goes once it's rated, so there are few at a time.
  jobs.push(Job(id, title, openings))
}

pub fn remove_job(edit jobs: Jobs, id: JobId) {
  claim identical(jobs, (old jobs).filter(it => it.id != id))

  // allow(slow-guard): A booking goes once it's rated, so there are few at a time.
  jobs.retain(it => it.id != id)
}

// Whether each of its bookings lies within one that the same interviewer had before.
spec fn takes_no_new_time(now: Job, was: Job) -> Bool {
  every ours in now.bookings {
    any earlier in was.bookings {
      earlier.start <= ours.start
        and ours.end() <= earlier.end()
        and now.interviewer_name(ours.interviewer) == was.interviewer_name(earlier.interviewer)
    }
  }
}

// Whether this booking of `now` takes time that its interviewer didn't have in `was`.
fn takes_new_time(ours: Booking, now: Job, was: Job) -> Bool {
  name = now.interviewer_name(ours.interviewer)
  not was.bookings.any(
    it => it.start <= ours.start
      and ours.end() <= it.end()
      and was.interviewer_name(it.interviewer) == name
  )
}

// Whether each of `other`'s bookings that clashes with one of `now` already did in `was`.
spec fn has_only_old_clashes(other: Job, now: Job, was: Job) -> Bool {
  every theirs in other.bookings {
    every ours in now.bookings {
      if is_clash(other, theirs, now, ours) {
        any earlier in was.bookings { is_clash(other, theirs, was, earlier) }
      }
    }
  }
}

// The first of `other`'s bookings that stops the job `was` from becoming `now`.
fn first_in_the_way(other: Job, now: Job, was: Job) -> Booking? {
  claim if result is some(theirs) {
    other.bookings.has(theirs)
      and (any ours in now.bookings { is_clash(other, theirs, now, ours) })
      and not takes_no_new_time(now, was)
  }

  claim if result is none { has_only_old_clashes(other, now, was) }

  other.bookings.first_where(
    theirs => now.bookings.any(
      ours => is_clash(other, theirs, now, ours) and takes_new_time(ours, now, was)
    )
  )
}

// Every change to a single job comes through here. It's refused only if it clashes with another.
pub fn put_job(edit jobs: Jobs, at: Size, changed: Job) {
  require at < jobs.size
  claim if fails {
    any position, other in old jobs {
      position != at and any theirs in other.bookings {
        any ours in changed.bookings { is_clash(other, theirs, changed, ours) }
      }
    }
  }

  // Nobody comes to be in two bookings at once, however their name is typed in each job.
  spec was = (old jobs)[at]
  claim every position, other in old jobs {
    if succeeds and position != at { has_only_old_clashes(other, changed, was) }
  }

  // So a change that only ends or shortens bookings, such as a drop-out, is never refused.
  claim if takes_no_new_time(changed, was) { succeeds }
  claim if fails { identical(jobs, old jobs) } else { identical(jobs[at], changed) }
  claim jobs.size == old jobs.size
  claim every position, other in old jobs { position == at or identical(jobs[position], other) }

  for position, other in jobs {
    // The earlier jobs that have been compared are apart from this one.
    invariant every done in 0..min(position, at) { are_apart_as_spelled(jobs[done], changed) }

    // So are the later ones.
    invariant every done in at + 1..position { are_apart_as_spelled(changed, jobs[done]) }
    invariant every done in 0..position {
      done == at or has_only_old_clashes(jobs[done], changed, was)
    }

    if position == at { continue }
    if first_in_the_way(other, changed, jobs[at]) is some(theirs) {
      fail Refusal.clash(other.named(theirs))
    }

    // The proof needs to see the type's own check return, in the order that `Jobs` has each pair.
    is_apart = if position < at {
      are_apart_as_spelled(other, changed)
    } else {
      are_apart_as_spelled(changed, other)
    }

    if not is_apart {
      panic("the old jobs were apart, so such a clash takes new time and was refused")
    }
  }

  // allow(slow-guard): A booking goes once it's rated, so there are few at a time.
  jobs[at] = changed
}

pub fn change_job(edit jobs: Jobs, id: JobId, make_change: pure fn(edit Job) fails Refusal) {
  at = jobs.find_where(it => it.id == id) else fail Refusal.not_found
  var changed = copy jobs[at]
  make_change(edit changed)
  put_job(edit jobs, at, changed)
}
