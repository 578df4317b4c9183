// How the page puts the rules' answers into words.
import ../rules/candidate { Candidate, Score }
import ../rules/evidence { Finding, Level, finding, was_rated_low }
import ../rules/job { Job }
import ../rules/pipeline { concerns }
import ../rules/skill { Skill, SkillId }

pub table score_label(score: Score) -> Str {
  1    => "Well below"
  2    => "Below the bar"
  3    => "Meets the bar"
  else => "Well above"
}

pub fn level_text(level: Level) -> Text { "{level / 10}.{level % 10}" }

pub fn finding_text(found: Finding) -> Text {
  claim if found is :untested { result == "Untested" }

  match found {
    :untested => "Untested"
    :disputed => "Disputed"
    :established(level) => level_text(level)
  }
}

// The style sheet has a color for each tone. Untested is plain gray, and never a warning's color.
pub type Tone = untested | disputed | meets | below

pub fn tone(found: Finding) -> Tone {
  claim (result == :untested) == (found is :untested)
  claim (result == :disputed) == (found is :disputed)
  claim (result == :below) == (found is :established(level) and level < 30)

  match found {
    :untested => :untested
    :disputed => :disputed
    :established(_) => if found.is_below_bar() { :below } else { :meets }
  }
}

pub fn score_tone(score: Score) -> Tone {
  claim result == if score < 3 { Tone.below } else { Tone.meets }

  tone(:established(score * 10))
}

// A skill gets a warning's color only if someone really gave it a 1 or a 2.
pub proof fn only_a_low_rating_looks_bad(candidate: Candidate, skill: SkillId) {
  claim if tone(finding(candidate, skill)) is :below | :disputed { was_rated_low(candidate, skill) }
}

pub fn listed(names: [Text]) -> Text {
  if names.size < 2 { return names.join("") }
  "{names[..names.size - 1].join(", ")} and {names[names.size - 1]}"
}

pub fn skill_list(skills: [Skill]) -> Text { listed(skills.map(skill => "{skill.name}")) }

// Each skill of the job that has one of these questions, in the questions' order.
pub fn asked_skills(job: Job, questions: Map<SkillId, Text>) -> List<(Skill, Text)> {
  var asked = List<(Skill, Text)>()
  for id, question in questions {
    if job.skill(id) is some(skill) { asked.push((skill, question)) }
  }

  asked
}

// The one line at the foot of a card, which says what matters most about it now.
pub fn standing(job: Job, candidate: Candidate) -> (Tone, Text) {
  // Neither an untested skill nor a bonus skill can make a card look bad.
  claim if result.0 is :below | :disputed {
    any skill in job.skills { skill.is_required and was_rated_low(candidate, skill.id) }
  }

  // A card never says that someone is ready when the offer check would object.
  claim if result.1 == "Ready for an offer" {
    job.can_offer(candidate) and concerns(job, candidate).is_empty()
  }

  if candidate.stage == :hired { return (:meets, "Offer accepted") }
  if candidate.stage == :offer { return (:meets, "Awaiting their answer") }

  unrated = job.blockers(candidate).size
  required =
    job.skills.filter(skill => skill.is_required).map(skill => finding(candidate, skill.id))
  if unrated > 0 {
    return (:untested, "{unrated.with_noun("required skill", "required skills")} to test")
  }

  if required.has(:disputed) { return (:disputed, "Covered, with a dispute") }
  if required.any(found => found.is_below_bar()) { return (:below, "Covered, with a weak skill") }
  if required.is_empty() { return (:untested, "No skills are required") }
  (
    :meets,
    if job.free_openings() > 0 { "Ready for an offer" } else { "Ready, but no opening is free" },
  )
}

expect listed([]) == "" and listed(["A"]) == "A" and listed(["A", "B", "C"]) == "A, B and C"
