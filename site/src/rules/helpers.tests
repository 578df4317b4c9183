// Short ways to build records for the rules' tests. Each record's id is its name.
import ./booking { Booking, BookingId }
import ./candidate { Candidate, CandidateId, Rating, Score, Scorecard }
import ./clock_time { ClockTime }
import ./interviewer { Interviewer, InterviewerId }
import ./job { Job, JobId, Openings }
import ./skill { Skill, SkillId }

pub fn required(name: Str) -> Skill { Skill { id: SkillId(name), name, is_required: true } }
pub fn optional(name: Str) -> Skill { Skill { id: SkillId(name), name, is_required: false } }

pub fn card(interviewer: Str, scores: List<(Text, Score)>) -> Scorecard {
  ratings = Map.of(scores, ((skill, score)) => (SkillId(skill), Rating { score }))
  Scorecard { interviewer: InterviewerId(interviewer), ratings }
}

pub fn person(name: Str, scorecards: List<Scorecard> = []) -> Candidate {
  Candidate { id: CandidateId(name), name, scorecards }
}

pub fn job_with(skills: List<Skill>, candidates: List<Candidate>, openings: Openings = 1) -> Job {
  var job = Job(JobId("job"), "Engineer", openings)
  for skill in skills { job.put_skill(skill) }
  for candidate in candidates {
    job.add_candidate(candidate.id, candidate.name, "")
    job.update_candidate(candidate)
  }

  job
}

pub fn judge(name: Str, skills: List<Text>) -> Interviewer {
  Interviewer { id: InterviewerId(name), name, skills: skills.map(skill => SkillId(skill)) }
}

// Its id is made of its candidate and its skills.
pub fn booking_of(
  candidate: Str,
  interviewer: Str,
  start: ClockTime,
  skills: List<Text>,
) -> Booking {
  Booking {
    id: BookingId("{candidate} on {skills.join(", ")}"),
    candidate: CandidateId(candidate),
    interviewer: InterviewerId(interviewer),
    start,
    questions: Map.of(skills, skill => (SkillId(skill), "What about {skill}?")),
  }
}
