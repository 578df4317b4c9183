// Renaming an interviewer, in every job that lists them.
part of jobs

// The person who's called `name`. They have a saved double if one job lists two such people, or if
// two of their bookings overlap, since no change could have made either.
fn identify(jobs: Jobs, name: Str) -> Identity {
  claim result.name == name

  // A rename never reaches two people in one job.
  claim every job in jobs {
    every a in job.panel {
      every b in job.panel {
        if result.is_called(a.name) and result.is_called(b.name) {
          is_same_spelling(a.name, b.name)
        }
      }
    }
  }

  is_listed_twice = jobs.any(job => {
    alike = job.panel.filter(it => is_same_person(it.name, name))
    alike.any(a => alike.any(b => not is_same_spelling(a.name, b.name)))
  })

  booked = jobs.flat_map(
    job => job.bookings.filter(it => is_same_person(job.interviewer_name(it.interviewer), name))
  )
  var is_booked_twice = false
  for at, later in booked {
    if booked[..at].any(it => it.overlaps(later)) { is_booked_twice = true }
  }

  Identity { name, has_saved_double: is_listed_twice or is_booked_twice }
}

// Whether this job lists `who`, and someone else who has this name. A saved double can still change
// their capitals.
fn is_name_taken(job: Job, who: Identity, name: Str) -> Bool {
  job.lists(who)
    and job.panel.any(it => is_same_person(it.name, name) and not who.is_called(it.name))
    and not is_same_spelling(who.name, name)
}

// Whether a rename that turns `was_a` and `was_b` into `a` and `b` puts someone in both at once.
// Saved doubles may keep a clash that they had, but only while their spellings differ.
spec fn gain_a_clash(was_a: Job, a: Job, was_b: Job, b: Job) -> Bool {
  any in_a in a.bookings {
    any in_b in b.bookings {
      is_clash_as_spelled(a, in_a, b, in_b)
        or (is_clash(a, in_a, b, in_b) and not is_clash(was_a, in_a, was_b, in_b))
    }
  }
}

fn first_new_clash(was_a: Job, a: Job, was_b: Job, b: Job) -> (Booking, Booking)? {
  claim (result is not none) == gain_a_clash(was_a, a, was_b, b)

  for in_a in a.bookings {
    for in_b in b.bookings {
      if is_clash(a, in_a, b, in_b)
          and (is_clash_as_spelled(a, in_a, b, in_b) or not is_clash(was_a, in_a, was_b, in_b)) {
        return (in_a, in_b)
      }
    }
  }

  none
}

// Renames the person who's called `was` in all of their jobs. Anyone in another job who has the new
// name is the same person from then on, so it's refused if their bookings overlap.
pub fn rename_interviewer(edit jobs: Jobs, was: Str, name: Words) {
  spec person = identify(old jobs, was)

  // It reaches all of their jobs or none, and changes nothing but their name.
  claim jobs.size == old jobs.size
  claim if fails { identical(jobs, old jobs) }
  claim if succeeds {
    every at, job in old jobs { jobs[at].is_renaming_of(job, person, name) }
  }

  // It's refused exactly when someone else in one of their jobs has the name, or for a real clash.
  spec is_taken = not is_same_spelling(was, name) and any job in old jobs {
    job.panel.any(it => person.is_called(it.name))
      and job.panel.any(it => is_same_person(it.name, name) and not person.is_called(it.name))
  }

  spec before = old jobs
  spec after = before.map(job => job.renamed(person, name))
  spec would_clash = any later in 0..after.size {
    any earlier in 0..later {
      gain_a_clash(before[earlier], after[earlier], before[later], after[later])
    }
  }

  claim fails == (is_taken or would_clash)

  // No rating, exception or booking is altered, and nobody gains or loses the right to an offer.
  claim every at, job in old jobs {
    identical((jobs[at].candidates, jobs[at].bookings), (job.candidates, job.bookings))
      and every candidate in job.candidates {
        jobs[at].can_offer(candidate) == job.can_offer(candidate)
      }
  }

  // Two people in one job never come to share a spelling, which would mix up whose ratings are
  // whose.
  claim every at, job in old jobs {
    every one, a in job.panel {
      every other, b in job.panel {
        if is_same_spelling(jobs[at].panel[one].name, jobs[at].panel[other].name) {
          is_same_spelling(a.name, b.name)
        }
      }
    }
  }

  // Nor do they become the same person, if they weren't saved doubles already.
  claim every at, job in old jobs {
    every one, a in job.panel {
      every other, b in job.panel {
        if is_same_person(jobs[at].panel[one].name, jobs[at].panel[other].name) {
          is_same_person(a.name, b.name)
        }
      }
    }
  }

  who = identify(jobs, was)
  if jobs.first_where(job => is_name_taken(job, who, name)) is some(job) {
    fail Refusal.name_taken_in(job.title)
  }

  renamed = jobs.map(job => job.renamed(who, name))
  for later, b in renamed {
    // The jobs before this one keep the rule of `Jobs`, and each is now compared with this one.
    invariant every done in 0..later {
      every earlier in 0..done { are_apart_as_spelled(renamed[earlier], renamed[done]) }
    }

    invariant every done in 0..later {
      every earlier in 0..done {
        not gain_a_clash(jobs[earlier], renamed[earlier], jobs[done], renamed[done])
      }
    }

    for earlier in 0..later {
      // So far, this job is apart from each, and has gained no clash with any.
      invariant every done in 0..earlier { are_apart_as_spelled(renamed[done], b) }
      invariant every done in 0..earlier {
        not gain_a_clash(jobs[done], renamed[done], jobs[later], b)
      }

      a = renamed[earlier]
      if first_new_clash(jobs[earlier], a, jobs[later], b) is some((in_a, in_b)) {
        fail Refusal.would_double_book(jobs[earlier].named(in_a), jobs[later].named(in_b))
      }

      // The proof needs to see the type's own check return.
      if not are_apart_as_spelled(a, b) { panic("any clash would have been a new one") }
    }
  }

  // allow(slow-guard): A booking goes once it's rated, so there are few at a time.
  jobs = renamed
}

// Fails as `rename_interviewer` would, without making the change.
pub fn try_rename(jobs: Jobs, was: Str, name: Words) {
  // A form calls this at each key, so don't compare all the bookings for a name that's free.
  is_anothers = jobs.any(
    job => job.panel.any(it => is_same_person(it.name, name) and not is_same_spelling(it.name, was))
  )
  if not is_anothers { return }

  var renamed: Jobs = copy jobs
  rename_interviewer(edit renamed, was, name)
}

// How many jobs a rename of this person reaches.
pub fn count_listing(jobs: Jobs, name: Str) -> Int {
  who = identify(jobs, name)
  jobs.count(job => job.lists(who))
}

// Whether these are one job, before and after a change that renamed one of its interviewers.
pub fn was_anyone_renamed(before: Job, after: Job) -> Bool {
  before.id == after.id
    and before.panel.any(was => after.panel.any(it => it.id == was.id and it.name != was.name))
}
