// A candidate, and everything that has been written down about them.
import ./interviewer { InterviewerId }
import ./skill { Skill, SkillId }
import ./words { Words }

pub type CandidateId = distinct Text

// A candidate at `offer` has an open offer, and one at `hired` has accepted theirs.
pub table Stage | label: Str {
  screening     | "Screening"
  interviews    | "Interviews"
  offer         | "Offer"
  hired         | "Hired"
}

// Why someone dropped out. Either they withdrew, or the team turned them down.
pub table Exit       | label: Str                 | is_withdrawal: Bool {
  below_the_bar      | "Skills below the bar"     | false
  wrong_experience   | "Not the right experience" | false
  stronger_candidate | "We chose someone else"    | false
  other_offer        | "Took another offer"       | true
  pay                | "Pay or terms"             | true
  too_slow           | "We took too long"         | true
  lost_interest      | "Lost interest"            | true
}

// There's no zero. A skill that nobody asked about has no score at all.
pub type Score = Int where 1 <= it <= 4

pub data Rating { score: Score, note: Text = "", question: Text? = none }

// `ratings` has only the skills that the interviewer asked about.
pub data Scorecard { interviewer: InterviewerId, ratings: Map<SkillId, Rating> }

// A written, signed reason to make an offer although a required skill has no rating.
pub data Exception { reason: Words, signed_by: Words }

// Scorecards are kept oldest first. If someone has an `exit`, `stage` is where they dropped out.
pub data Candidate {
  key id: CandidateId,
  name: Words,
  background: Text = "",
  stage: Stage = :screening,
  exit: Exit? = none,
  scorecards: List<Scorecard> = [],
  exceptions: Map<SkillId, Exception> = Map(),
  is_moved_back: Bool = false,  // They've had an offer, and are now in an earlier column.
}

pub fn Candidate.is_at(self, stage: Stage) -> Bool { @exit is none and @stage == stage }

// Whether they have an offer that's open or accepted.
pub fn Candidate.holds_offer(self) -> Bool {
  claim result == (@is_at(:offer) or @is_at(:hired))

  @exit is none and @stage is :offer | :hired
}

// Whether they've neither been hired nor dropped out.
pub fn Candidate.can_be_interviewed(self) -> Bool {
  claim result == (@is_at(:screening) or @is_at(:interviews) or @is_at(:offer))

  @exit is none and @stage != :hired
}

// Whether they hold an offer, or once did.
pub fn Candidate.has_had_offer(self) -> Bool {
  claim result == (@stage == :offer or @stage == :hired or @is_moved_back)

  @is_moved_back or @stage is :offer | :hired
}

// How far they've got, as Drop-outs counts it. An offer is remembered, but no other stage is.
pub fn Candidate.reached(self) -> Stage {
  claim (result == :hired) == @is_at(:hired)
  claim (result is :offer | :hired) == @has_had_offer()
  claim if not @has_had_offer() { result == @stage }

  if @has_had_offer() and not @is_at(:hired) { :offer } else { @stage }
}

pub fn Candidate.is_rated_on(self, skill: SkillId) -> Bool {
  claim result == any card in @scorecards { card.ratings.get(skill) is not none }

  @scorecards.any(card => card.ratings.has(skill))
}

// Whether this skill stands between the candidate and an offer.
pub fn Candidate.is_held_up_by(self, skill: Skill) -> Bool {
  claim result
    == (skill.is_required
      and @exceptions.get(skill.id) is none
      and every card in @scorecards { card.ratings.get(skill.id) is none })

  skill.is_required and not @is_rated_on(skill.id) and not @exceptions.has(skill.id)
}
