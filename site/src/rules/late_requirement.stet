// Requiring a skill after offers have gone out. Those who hold one, and weren't rated on the skill,
// need an exception first. Another tab can change who they are while it's being written.
import ./candidate { Candidate, CandidateId, Exception }
import ./job { Job, Refusal }
import ./pipeline { attach_exception, differs_by_exception }
import ./signing { NewException }
import ./skill { Skill }

fn is_caught_out(candidate: Candidate, skill: Skill) -> Bool {
  candidate.holds_offer() and candidate.is_held_up_by(skill)
}

// Those who hold an offer, and would need an exception if the job listed this skill.
pub fn caught_out_by(job: Job, skill: Skill) -> List<Candidate> {
  claim result == job.candidates.filter(it => it.holds_offer() and it.is_held_up_by(skill))

  job.candidates.filter(candidate => is_caught_out(candidate, skill))
}

// Whether an exception that's being written is still needed, and so what becomes of its form.
pub type Need =
  | needed_by(List<Candidate>)  // The form names them, and signing works.
  | signed_first                // The form keeps its text, and signing is refused.
  | gone                        // They've been rated or have lost their offers, so the form closes.

// `last_named` are those who needed the exception when anyone last did.
pub fn need(job: Job, skill: Skill, last_named: [CandidateId]) -> Need {
  claim if result is :needed_by(people) {
    people == caught_out_by(job, skill) and people.size > 0
  } else {
    caught_out_by(job, skill).is_empty()
  }

  // So if the form is open and nobody needs it, it's true that someone has already signed one.
  claim if skill.is_required and result is :signed_first {
    any it in job.candidates { last_named.has(it.id) and it.exceptions.has(skill.id) }
  }

  // What's been written isn't thrown away while an offer that it was for still has no rating.
  claim every it in job.candidates {
    if last_named.has(it.id) and it.holds_offer() and not it.is_rated_on(skill.id) {
      result is not :gone
    }
  }

  people = caught_out_by(job, skill)
  if not people.is_empty() { return :needed_by(people) }

  // Nobody is caught out, so an offer that still has no rating must have an exception by now.
  is_excepted = job.candidates.any(
    it => last_named.has(it.id) and it.holds_offer() and not it.is_rated_on(skill.id)
  )
  if is_excepted { :signed_first } else { :gone }
}

// Someone whose offer needs the exception gets it, and anyone else is left alone.
spec fn is_excepted_if_needed(
  was: Candidate,
  now: Candidate,
  skill: Skill,
  exception: Exception,
) -> Bool {
  if was.holds_offer() and was.is_held_up_by(skill) {
    differs_by_exception(was, now, skill.id, exception)
  } else {
    identical(now, was)
  }
}

// Requires the skill, with the same exception for each offer that needs one.
pub fn require_late(edit job: Job, skill: Skill, exception: NewException) {
  // What's signed is either on someone's record, or refused.
  claim if succeeds {
    job.candidates.any(it => it.exceptions.get(skill.id) == exception)
  }

  // It's refused only if nobody needs it, and never stops halfway.
  claim succeeds == any it in old job.candidates { it.holds_offer() and it.is_held_up_by(skill) }
  claim if fails { identical(job, old job) } else { job.skills.has(skill) }
  claim every at, other in old job.skills { other.id == skill.id or job.skills.get(at) == other }
  claim (job.title, job.openings, job.panel) == old (job.title, job.openings, job.panel)
  claim identical(job.bookings, old job.bookings)
  claim job.candidates.size == old job.candidates.size
  claim every at, was in old job.candidates {
    is_excepted_if_needed(was, job.candidates[at], skill, exception)
  }

  // The `Need` is then `signed_first`, since one that's `gone` leaves no form to sign.
  if caught_out_by(job, skill).is_empty() { fail Refusal.already_excepted }

  before = copy job.candidates
  for done, candidate in before {
    invariant job.candidates.size == before.size and identical(job.bookings, old job.bookings)
    invariant every at in 0..done {
      is_excepted_if_needed(before[at], job.candidates[at], skill, exception)
    }

    invariant every at in done..before.size { identical(job.candidates[at], before[at]) }

    if is_caught_out(candidate, skill) {
      attach_exception(edit job, candidate.id, skill.id, exception)
    }
  }

  job.put_skill(skill)
}
