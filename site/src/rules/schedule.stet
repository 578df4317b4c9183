// Booking interviews. Only a job's bookings change here, so a booking is never a rating.
import ./booking { Booking }
import ./candidate { Candidate, CandidateId }
import ./clock_time { ClockTime }
import ./evidence { average, finding }
import ./interviewer { Interviewer, InterviewerId }
import ./job { Job, Refusal }
import ./pipeline { concerns }
import ./plan { can_ask, gaps }
import ./skill { SkillId }

// Those who could be proposed to ask this candidate about all of these skills.
pub fn able_interviewers(job: Job, id: CandidateId, skills: [SkillId]) -> List<Interviewer> {
  candidate = job.candidate(id) else return []
  asked = job.skills.filter(skill => skills.has(skill.id))
  job.panel.filter(person => asked.all(skill => can_ask(person, candidate, skill)))
}

spec fn could_be_proposed(job: Job, booking: Booking) -> Bool {
  job.candidate(booking.candidate) is some(candidate) and any person in job.panel {
    person.id == booking.interviewer and every skill in job.skills {
      if booking.questions.has(skill.id) { can_ask(person, candidate, skill) }
    }
  }
}

// Makes a booking, or changes the one that has its id. Whoever has it already can keep it, even if
// they're away or can no longer judge its skills.
pub fn book(edit job: Job, booking: Booking) {
  spec is_kept = (old job).booking(booking.id)?.interviewer == booking.interviewer
  claim succeeds
    == ((old job).has_room_for(booking) and (is_kept or could_be_proposed(old job, booking)))
  claim if fails {
    identical(job, old job)
  } else {
    identical(job.bookings, (old job.bookings).filter(it => it.id != booking.id) + [booking])
  }

  claim job.differs_only_in_bookings(old job)

  able = able_interviewers(job, booking.candidate, booking.questions.keys())
  if job.booking(booking.id)?.interviewer != booking.interviewer
      and not able.any(person => person.id == booking.interviewer) {
    fail Refusal.cannot_ask
  }

  job.put_booking(booking)
}

// Making, changing and cancelling a booking each claim to alter only the job's bookings.
pub proof fn a_booking_is_never_a_rating(before: Job, after: Job, at: Size, skill: SkillId) {
  require after.differs_only_in_bookings(before) and at < before.candidates.size

  spec was = before.candidates[at]
  spec now = after.candidates[at]
  claim finding(now, skill) == finding(was, skill)
  claim average(now, after.skills) == average(was, before.skills)
  claim after.can_offer(now) == before.can_offer(was)
  claim concerns(after, now) == concerns(before, was)
}

// At any minute, each of a job's candidates and interviewers is in one booking at most.
pub proof fn nobody_is_in_two_at_once(job: Job, minute: Int) {
  claim every i, a in job.bookings {
    every j, b in job.bookings {
      if i != j and a.start <= minute < a.end() and b.start <= minute < b.end() {
        a.candidate != b.candidate and a.interviewer != b.interviewer
      }
    }
  }
}

// Earliest first.
fn by_start(bookings: [Booking]) -> List<Booking> {
  claim is_permutation(result, bookings)
  claim every at in 1..result.size { result[at - 1].start <= result[at].start }

  bookings.sorted_by(booking => booking.start)
}

pub fn of_candidate(job: Job, id: CandidateId) -> List<Booking> {
  claim is_permutation(result, job.bookings.filter(it => it.candidate == id))
  claim every at in 1..result.size { result[at - 1].start <= result[at].start }

  by_start(job.bookings.filter(booking => booking.candidate == id))
}

pub data Timetable { owed: List<Booking>, ahead: List<Booking> }

// This job's bookings, or only one interviewer's, split by whether their end has come.
pub fn timetable(job: Job, only: InterviewerId?, now: ClockTime) -> Timetable {
  spec wanted = job.bookings.filter(it => only is none or only == it.interviewer)
  claim is_permutation(result.owed, wanted.filter(it => it.end() <= now))
  claim is_permutation(result.ahead, wanted.filter(it => it.end() > now))
  claim every at in 1..result.owed.size { result.owed[at - 1].start <= result.owed[at].start }
  claim every at in 1..result.ahead.size { result.ahead[at - 1].start <= result.ahead[at].start }

  shown = job.bookings.filter(it => only is none or only == it.interviewer)
  Timetable {
    owed: by_start(shown.filter(it => it.is_owed(now))),
    ahead: by_start(shown.filter(it => not it.is_owed(now))),
  }
}

fn needs_a_booking(job: Job, candidate: Candidate) -> Bool {
  claim result
    == ((every booking in job.bookings { booking.candidate != candidate.id })
      and any skill in job.skills {
        skill.is_required and finding(candidate, skill.id) is :untested | :disputed
      })

  not job.bookings.any(it => it.candidate == candidate.id)
    and gaps(job, candidate).any(skill => skill.is_required)
}

// Those in Screening and then those in Interviews, as on the board.
pub fn needing_a_booking(job: Job) -> List<Candidate> {
  claim result
    == job.column(:screening).filter(it => needs_a_booking(job, it))
      + job.column(:interviews).filter(it => needs_a_booking(job, it))

  (job.column(:screening) + job.column(:interviews)).filter(it => needs_a_booking(job, it))
}
