// All of the jobs, with the one rule that spans them: no interviewer is in two bookings at once.
must only panic explicitly

import ./booking { Booking }
import ./job { Job, JobId, Openings, Refusal }
import ./words { Words, is_same_name }

pub type Jobs = List<Job>
  where every later in 0..it.size {
    every earlier in 0..later { are_apart(it[earlier], it[later]) }
  }

// Interviewers in different jobs are one person if their names are the same. Candidates never are.
fn clash(a: Job, in_a: Booking, b: Job, in_b: Booking) -> Bool {
  in_a.overlaps(in_b)
    and is_same_name(a.interviewer_name(in_a.interviewer), b.interviewer_name(in_b.interviewer))
}

fn are_apart(a: Job, b: Job) -> Bool {
  a.bookings.all(in_a => b.bookings.all(in_b => not clash(a, in_a, b, in_b)))
}

// At no minute is someone of one name in a booking of each of two jobs.
pub proof fn nobody_is_in_two_jobs_at_once(jobs: Jobs, earlier: Size, later: Size, minute: Int) {
  require earlier < later < jobs.size

  spec a = jobs[earlier]
  spec b = jobs[later]
  claim every in_a in a.bookings {
    every in_b in b.bookings {
      if in_a.start <= minute < in_a.end() and in_b.start <= minute < in_b.end() {
        not is_same_name(a.interviewer_name(in_a.interviewer), b.interviewer_name(in_b.interviewer))
      }
    }
  }
}

pub fn add_job(edit jobs: Jobs, id: JobId, title: Words, openings: Openings) {
  claim identical(jobs, old jobs + [Job(id, title, openings)])

  // allow(slow-guard): A booking goes once it's rated, so there are few at a time.
  jobs.push(Job(id, title, openings))
}

pub fn remove_job(edit jobs: Jobs, id: JobId) {
  claim identical(jobs, (old jobs).filter(it => it.id != id))

  // allow(slow-guard): As above.
  jobs.retain(it => it.id != id)
}

// Whether each of its bookings lies within one that the same interviewer had before.
spec fn takes_no_new_time(now: Job, was: Job) -> Bool {
  every ours in now.bookings {
    any earlier in was.bookings {
      earlier.start <= ours.start
        and ours.end() <= earlier.end()
        and now.interviewer_name(ours.interviewer) == was.interviewer_name(earlier.interviewer)
    }
  }
}

proof fn stays_apart(other: Job, theirs: Booking, now: Job, was: Job) {
  require other.bookings.has(theirs) and takes_no_new_time(now, was)
  require every earlier in was.bookings { not clash(other, theirs, was, earlier) }
  claim every ours in now.bookings { not clash(other, theirs, now, ours) }
}

// Every change to a single job comes through here. It's refused only if it clashes with another.
pub fn put_job(edit jobs: Jobs, at: Size, changed: Job) {
  require at < jobs.size
  claim if fails {
    any position, other in old jobs {
      position != at and any theirs in other.bookings {
        any ours in changed.bookings { clash(other, theirs, changed, ours) }
      }
    }
  }

  // So a change that only ends or shortens bookings, such as a drop-out, is never refused.
  claim if takes_no_new_time(changed, (old jobs)[at]) { succeeds }
  claim if fails { identical(jobs, old jobs) } else { identical(jobs[at], changed) }
  claim jobs.size == old jobs.size
  claim every position, other in old jobs { position == at or identical(jobs[position], other) }

  for position, other in jobs {
    // The jobs that have been compared, before this one and after it, are apart from it.
    invariant every done in 0..min(position, at) { are_apart(jobs[done], changed) }
    invariant every done in at + 1..position { are_apart(changed, jobs[done]) }

    // Each pair is compared in the order that `Jobs` has it in.
    if (position < at and not are_apart(other, changed))
        or (position > at and not are_apart(changed, other)) {
      theirs = other.bookings.first_where(
        it => changed.bookings.any(ours => clash(other, it, changed, ours))
      ) else panic("a clash is the same both ways")
      proof {
        if takes_no_new_time(changed, jobs[at]) {
          prove if position < at { are_apart(other, jobs[at]) } else { are_apart(jobs[at], other) }
          stays_apart(other, theirs, changed, jobs[at])
        }
      }

      fail Refusal.clash(other.named(theirs))
    }
  }

  // allow(slow-guard): As above.
  jobs[at] = changed
}

pub fn change_job(edit jobs: Jobs, id: JobId, make_change: pure fn(edit Job) fails Refusal) {
  at = jobs.find_where(it => it.id == id) else fail Refusal.not_found
  var changed = copy jobs[at]
  make_change(edit changed)
  put_job(edit jobs, at, changed)
}

// Whether this job lists the person who's called `was`, and someone else who's called `name`.
fn is_name_taken(job: Job, was: Str, name: Str) -> Bool {
  job.lists(was) and job.lists(name) and not is_same_name(was, name)
}

spec fn have_a_clash(a: Job, b: Job) -> Bool {
  any in_a in a.bookings {
    any in_b in b.bookings { clash(a, in_a, b, in_b) }
  }
}

fn first_clash(a: Job, b: Job) -> (Booking, Booking)? {
  for in_a in a.bookings {
    for in_b in b.bookings {
      if clash(a, in_a, b, in_b) { return (in_a, in_b) }
    }
  }

  none
}

// Renames the person who's called `was` in all of their jobs. Anyone in another job who has the new
// name is the same person from then on, so it's refused if their bookings overlap.
pub fn rename_interviewer(edit jobs: Jobs, was: Str, name: Words) {
  // It reaches all of their jobs or none, and changes nothing but their name.
  claim jobs.size == old jobs.size
  claim if fails { identical(jobs, old jobs) }
  claim if succeeds {
    every at, job in old jobs { jobs[at].is_renaming_of(job, was, name) }
  }

  // It's refused exactly when someone else in one of their jobs has the name, or for a real clash.
  spec is_taken = any job in old jobs {
    job.panel.any(it => is_same_name(it.name, was))
      and job.panel.any(it => is_same_name(it.name, name) and not is_same_name(it.name, was))
  }

  spec after = (old jobs).map(job => job.renamed(was, name))
  spec would_clash = any later in 0..after.size {
    any earlier in 0..later { have_a_clash(after[earlier], after[later]) }
  }

  claim fails == (is_taken or would_clash)

  // No rating, exception or booking is altered, and nobody gains or loses the right to an offer.
  claim every at, job in old jobs {
    identical((jobs[at].candidates, jobs[at].bookings), (job.candidates, job.bookings))
      and every candidate in job.candidates {
        jobs[at].can_offer(candidate) == job.can_offer(candidate)
      }
  }

  // Two people in one job never come to share a name, which would mix up whose ratings are whose.
  claim every at, job in old jobs {
    every one, a in job.panel {
      every other, b in job.panel {
        if is_same_name(jobs[at].panel[one].name, jobs[at].panel[other].name) {
          is_same_name(a.name, b.name)
        }
      }
    }
  }

  if jobs.first_where(job => is_name_taken(job, was, name)) is some(job) {
    fail Refusal.name_taken_in(job.title)
  }

  renamed = jobs.map(job => job.renamed(was, name))
  for later, b in renamed {
    // The jobs before this one keep the rule of `Jobs`, and each is now compared with this one.
    invariant every done in 0..later {
      every earlier in 0..done { are_apart(renamed[earlier], renamed[done]) }
    }

    for earlier in 0..later {
      invariant every done in 0..earlier { are_apart(renamed[done], b) }

      a = renamed[earlier]
      if are_apart(a, b) { continue }
      (in_a, in_b) = first_clash(a, b) else panic("jobs that aren't apart have a clash")
      fail Refusal.would_double_book(jobs[earlier].named(in_a), jobs[later].named(in_b))
    }
  }

  // allow(slow-guard): As above.
  jobs = renamed
}
