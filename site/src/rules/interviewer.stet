import ./skill { SkillId }
import ./words { Words }

pub type InterviewerId = distinct Text

// `skills` are those that this person is able to judge.
pub data Interviewer {
  key id: InterviewerId,
  name: Words,
  skills: List<SkillId> = [],
  is_away: Bool = false,
}
