import ./skill { SkillId }
import ./words { Words, is_same_name, look_alike }

pub type InterviewerId = distinct Text

// `skills` are those that this person is able to judge.
pub data Interviewer {
  key id: InterviewerId,
  name: Words,
  skills: List<SkillId> = [],
  is_away: Bool = false,
}

// One person, in whichever jobs list them. `has_double` means that someone whose name looks like
// theirs was saved as another person, so that the two have to be told apart by their spelling.
pub data Identity { name: Text, has_double: Bool }

pub fn Identity.is_called(self, name: Str) -> Bool {
  if @has_double { is_same_name(name, @name) } else { look_alike(name, @name) }
}
