import ./words { Words }

pub type SkillId = distinct Text

// A skill that isn't required is nice to have. It's rated too, but never holds up an offer.
pub data Skill { key id: SkillId, name: Words, is_required: Bool, questions: List<Words> = [] }
