// The things that a hiring team does to a candidate. Each either happens in full, or fails with a
// Refusal and changes nothing.
import ./booking { BookingId }
import ./candidate { Candidate, CandidateId, Exception, Exit, Scorecard, Stage }
import ./evidence { finding, was_rated_low }
import ./funnel
import ./job { Job, Refusal }
import ./signing { NewException }
import ./skill { Skill, SkillId }
import ./words { Words }

fn find(job: Job, id: CandidateId) -> Candidate { job.candidate(id) else fail Refusal.not_found }

pub fn edit_details(edit job: Job, id: CandidateId, name: Words, background: Str) {
  claim succeeds == ((old job).candidate(id) is not none)
  claim if succeeds and (old job).candidate(id) is some(was) {
    job.is_update_of(old job, Candidate { ..was, name, background })
  } else {
    identical(job, old job)
  }

  job.update_candidate(Candidate { ..find(job, id), name, background })
}

spec fn reached_offer(job: Job) -> Int { funnel.step(job.candidates, :offer).reached }

pub fn move(edit job: Job, id: CandidateId, to: Stage) {
  claim if fails { identical(job, old job) } else { job.column(to).any(it => it.id == id) }
  claim if succeeds and (old job).candidate(id) is some(was) {
    job.is_update_of(old job, Candidate {
      ..was,
      stage: to,
      is_moved_back: was.has_had_offer() and Int(to) < Int(Stage.offer),
    })
  }

  // No move lowers the number who have reached Offer, and only an offer raises it.
  claim reached_offer(job) >= reached_offer(old job)
  claim if to != :offer { reached_offer(job) == reached_offer(old job) }

  // A new offer goes through exactly when the page shows no lock on it.
  claim if to == :offer
      and (old job).candidate(id) is some(it)
      and (it.is_at(:screening) or it.is_at(:interviews)) {
    succeeds == (old job).can_offer(it)
  }

  // Nobody is hired without an offer, or moved after they've left. An offer can always be taken
  // back.
  claim if (old job).candidate(id) is some(was) {
    match to {
      :screening | :interviews => succeeds == (was.exit is none)
      :offer => if was.holds_offer() { succeeds } else if was.exit is not none { fails }
      :hired => succeeds == was.holds_offer()
    }
  }

  candidate = find(job, id)
  if candidate.exit is not none { fail Refusal.has_left }
  if to == :hired and not candidate.holds_offer() { fail Refusal.no_offer_to_accept }
  is_moved_back = candidate.has_had_offer() and to is :screening | :interviews
  job.update_candidate(Candidate { ..candidate, stage: to, is_moved_back })
}

// The required skills that are disputed or below the bar. They're worth a second look before an
// offer, but they have been rated, so they don't stop one.
pub fn concerns(job: Job, candidate: Candidate) -> List<Skill> {
  claim every skill in job.skills {
    result.has(skill)
      == (skill.is_required and finding(candidate, skill.id) is :disputed | :established(10..=29))
  }

  // Neither an untested skill nor a bonus skill ever casts doubt on an offer.
  claim every skill in result { skill.is_required and was_rated_low(candidate, skill.id) }

  job.skills.filter(skill => {
    found = finding(candidate, skill.id)
    skill.is_required and (found is :disputed or found.is_below_bar())
  })
}

// Anyone who has had an offer drops out at Offer, even if they were hired or moved back.
pub fn drop_out(edit job: Job, id: CandidateId, exit: Exit) {
  claim reached_offer(job) == reached_offer(old job)

  // No rule ever traps someone in the process.
  claim succeeds == ((old job).candidate(id) is not none)
  claim if (old job).candidate(id) is some(was) {
    job.is_update_of(old job, Candidate {
      ..was,
      exit,
      stage: if was.has_had_offer() { :offer } else { was.stage },
      is_moved_back: false,
    })
  } else {
    identical(job, old job)
  }

  candidate = find(job, id)
  stage = if candidate.has_had_offer() { Stage.offer } else { candidate.stage }
  job.update_candidate(Candidate { ..candidate, stage, exit, is_moved_back: false })
}

// An offer doesn't come back with its candidate, since the opening may have gone to someone else.
pub fn bring_back(edit job: Job, id: CandidateId) {
  claim reached_offer(job) == reached_offer(old job)
  claim succeeds == ((old job).candidate(id) is not none)
  claim if (old job).candidate(id) is some(was) and was.exit is not none {
    job.is_update_of(old job, Candidate {
      ..was,
      exit: none,
      stage: if was.has_had_offer() { :interviews } else { was.stage },
      is_moved_back: was.has_had_offer(),
    })
  } else {
    identical(job, old job)
  }

  candidate = find(job, id)
  if candidate.exit is none { return }
  is_moved_back = candidate.has_had_offer()
  stage = if is_moved_back { Stage.interviews } else { candidate.stage }
  job.update_candidate(Candidate { ..candidate, stage, exit: none, is_moved_back })
}

// `source` is the booking that the ratings were entered from, if any.
pub fn add_scorecard(edit job: Job, id: CandidateId, card: Scorecard, source: BookingId? = none) {
  claim succeeds == ((old job).candidate(id) is not none and card.ratings.size > 0)
  claim if succeeds and (old job).candidate(id) is some(was) {
    job.candidate(id) is some(now)
      and now.scorecards == was.scorecards + [card]
      and job.has_in_place(old job, Candidate { ..was, scorecards: now.scorecards })
      and identical(
        job.bookings,
        (old job.bookings).filter(it => not it.is_ended_by(id, card, source)),
      )
  } else {
    identical(job, old job)
  }

  if card.ratings.is_empty() { fail Refusal.empty_scorecard }
  var candidate = find(job, id)
  candidate.scorecards.push(card)
  job.update_candidate(candidate)
  job.end_bookings(id, card, source)
}

pub fn remove_scorecard(edit job: Job, id: CandidateId, position: Size) {
  claim if (old job).candidate(id) is some(was) and not was.holds_offer() {
    succeeds == (position < was.scorecards.size)
  }

  claim if succeeds and (old job).candidate(id) is some(was) {
    job.candidate(id) is some(now)
      and now.scorecards == was.scorecards.without(position)
      and job.is_update_of(old job, Candidate { ..was, scorecards: now.scorecards })
  } else {
    identical(job, old job)
  }

  var candidate = find(job, id)
  if position >= candidate.scorecards.size { fail Refusal.not_found }
  _ = candidate.scorecards.remove(position)
  job.update_candidate(candidate)
}

// Whether `now` has this exception for the skill, or none, and is otherwise just as they were.
pub spec fn differs_by_exception(
  was: Candidate,
  now: Candidate,
  skill: SkillId,
  exception: Exception?,
) -> Bool {
  identical(now, Candidate { ..was, exceptions: now.exceptions })
    and now.exceptions.get(skill) == exception
    and every other: SkillId {
      other == skill or now.exceptions.get(other) == was.exceptions.get(other)
    }
}

pub fn attach_exception(edit job: Job, id: CandidateId, skill: SkillId, exception: NewException) {
  claim succeeds == ((old job).candidate(id) is some(was) and not was.exceptions.has(skill))
  claim identical(job.bookings, old job.bookings)
  claim if succeeds and (old job).candidate(id) is some(was) {
    job.candidate(id) is some(now)
      and differs_by_exception(was, now, skill, exception)
      and job.is_update_of(old job, now)
  } else {
    identical(job, old job)
  }

  var candidate = find(job, id)
  if candidate.exceptions.has(skill) { fail Refusal.already_excepted }
  candidate.exceptions[skill] = exception
  job.update_candidate(candidate)
}

pub fn remove_exception(edit job: Job, id: CandidateId, skill: SkillId) {
  claim if (old job).candidate(id) is some(was)
      and (was.is_rated_on(skill) or not was.holds_offer()) {
    succeeds
  }

  claim if succeeds and (old job).candidate(id) is some(was) {
    job.candidate(id) is some(now)
      and differs_by_exception(was, now, skill, none)
      and job.is_update_of(old job, now)
  } else {
    identical(job, old job)
  }

  var candidate = find(job, id)
  _ = candidate.exceptions.swap_remove(skill)
  job.update_candidate(candidate)
}
