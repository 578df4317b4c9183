// Short ways to build records for the rules' tests. Each record's id is its name.
import ./candidate { Candidate, CandidateId, Rating, Score, Scorecard }
import ./interviewer { InterviewerId }
import ./skill { Skill, SkillId }

pub fn required(name: Str) -> Skill { Skill { id: SkillId(name), name, is_required: true } }
pub fn optional(name: Str) -> Skill { Skill { id: SkillId(name), name, is_required: false } }

pub fn card(interviewer: Str, scores: List<(Text, Score)>) -> Scorecard {
  ratings = Map.of(scores, ((skill, score)) => (SkillId(skill), Rating { score }))
  Scorecard { interviewer: InterviewerId(interviewer), ratings }
}

pub fn person(name: Str, scorecards: List<Scorecard> = []) -> Candidate {
  Candidate { id: CandidateId(name), name, scorecards }
}
