import ./names { is_same_person, is_same_spelling }
import ./skill { SkillId }
import ./words { Words }

pub type InterviewerId = distinct Text

// `skills` are those that this person is able to judge.
pub data Interviewer {
  key id: InterviewerId,
  name: Words,
  skills: List<SkillId> = [],
  is_away: Bool = false,
}

// One person, in whichever jobs list them. names.stet says what a saved double is.
pub data Identity { name: Text, has_saved_double: Bool }

pub fn Identity.is_called(self, name: Str) -> Bool {
  if @has_saved_double { is_same_spelling(name, @name) } else { is_same_person(name, @name) }
}
