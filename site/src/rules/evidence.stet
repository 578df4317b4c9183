// What a candidate's scorecards add up to. An untested skill is never treated as a low score.
import ./candidate { Candidate, Rating, Score }
import ./interviewer { InterviewerId }
import ./skill { Skill, SkillId }

// The lowest score that's good enough.
pub const bar = 3

// A score in tenths of a point, so 35 is 3.5.
pub type Level = Int where 10 <= it <= 40

// Only an established skill has a number, so the other two can't be added up by mistake.
pub type Finding = untested | disputed | established(Level)

pub fn Finding.level(self) -> Level? {
  if self is :established(level) { level } else { none }
}

pub fn Finding.is_below_bar(self) -> Bool {
  claim result == (self is :established(10..=29))

  self is :established(level) and level < bar * 10
}

spec fn was_given(candidate: Candidate, skill: SkillId, rating: Rating) -> Bool {
  any card in candidate.scorecards { card.ratings.get(skill) == rating }
}

spec fn is_always_rated_at_least(candidate: Candidate, skill: SkillId, floor: Score) -> Bool {
  every card in candidate.scorecards {
    if card.ratings.get(skill) is some(rating) { rating.score >= floor }
  }
}

// Whether anyone has ever given this skill a 1 or a 2.
pub spec fn was_rated_low(candidate: Candidate, skill: SkillId) -> Bool {
  not is_always_rated_at_least(candidate, skill, 3)
}

// Each interviewer has one voice on a skill, which is the last rating that they gave it.
pub fn opinions(candidate: Candidate, skill: SkillId) -> Map<InterviewerId, Rating> {
  claim (result.size > 0) == candidate.is_rated_on(skill)
  claim every _, rating in result { was_given(candidate, skill, rating) }
  claim every author: InterviewerId {
    result.has(author)
      == candidate.scorecards.any(card => card.interviewer == author and card.ratings.has(skill))
  }

  claim every author, rating in result {
    candidate.scorecards.last_where(card => card.interviewer == author and card.ratings.has(skill))
        is some(last)
      and last.ratings.get(skill) == rating
  }

  var latest = Map<InterviewerId, Rating>()
  for card in candidate.scorecards {
    if card.ratings.get(skill) is some(rating) { latest[card.interviewer] = rating }
  }

  latest
}

pub fn scores(candidate: Candidate, skill: SkillId) -> List<Score> {
  opinions(candidate, skill).values().map(rating => rating.score)
}

// In sorted scores, one that meets the bar has only passes after it, and any other has none before.
proof fn passes_around(ordered: [Score], at: Int) {
  require 0 <= at < ordered.size
  require every later in 0..ordered.size {
    every earlier in 0..later { ordered[earlier] <= ordered[later] }
  }

  claim (ordered[at] >= 3) == (ordered.count(score => score >= 3) >= ordered.size - at)

  // Either way, one whole side of the list is settled, and that bounds the count.
  if ordered[at] >= 3 {
    prove ordered[at..].count(score => score >= 3) == ordered.size - at
  } else {
    prove ordered[..at + 1].count(score => score >= 3) == 0
  }
}

// A skill is established once two thirds of the voices are on the same side of the bar. Its level
// is their median, since a mean could be dragged across the bar by the one who was outvoted.
fn weigh(given: [Score]) -> Finding {
  claim (result is :untested) == given.is_empty()
  claim if result is :established(level) {
    given.any(score => score * 10 <= level) and given.any(score => score * 10 >= level)
  }

  spec passes = given.count(score => score >= 3)
  claim (result is :disputed) == (given.size < 3 * passes < 2 * given.size)
  claim if result is :established(level) { (level >= 30) == (2 * passes > given.size) }

  if given.is_empty() { return :untested }
  in_favor = given.count(score => score >= bar)
  against = given.size - in_favor
  if in_favor < 2 * against and against < 2 * in_favor { return :disputed }

  ordered = given.sorted()
  proof {
    passes_around(ordered, (ordered.size - 1) / 2)
    passes_around(ordered, ordered.size / 2)
  }

  :established((ordered[(ordered.size - 1) / 2] + ordered[ordered.size / 2]) * 5)
}

pub fn finding(candidate: Candidate, skill: SkillId) -> Finding {
  claim (result is :untested) == not candidate.is_rated_on(skill)

  // Nobody is shown as worse at a skill than the lowest rating that they were really given.
  claim every floor: Score {
    if is_always_rated_at_least(candidate, skill, floor) and result is :established(level) {
      level >= floor * 10
    }
  }

  // Nor is anyone shown as better than the highest.
  claim if result is :established(level) {
    any card in candidate.scorecards {
      card.ratings.get(skill) is some(rating) and rating.score * 10 >= level
    }
  }

  // A skill is disputed exactly when neither side of the bar has two thirds of the voices.
  spec voices = opinions(candidate, skill).values()
  spec passes = voices.count(rating => rating.score >= 3)
  claim (result is :disputed) == (voices.size < 3 * passes < 2 * voices.size)
  claim if result is :disputed { was_rated_low(candidate, skill) }

  // Someone who's outvoted never drags the level across the bar.
  claim if result is :established(level) { (level >= 30) == (2 * passes > voices.size) }

  weigh(scores(candidate, skill))
}

spec fn established_count(candidate: Candidate, skills: [Skill]) -> Int {
  skills.count(skill => finding(candidate, skill.id) is :established(_))
}

spec fn established_total(candidate: Candidate, skills: [Skill]) -> Int {
  skills.sum(skill => if finding(candidate, skill.id) is :established(level) { level } else { 0 })
}

// The mean of the established skills, to the nearest tenth. It's none if there aren't any.
pub fn average(candidate: Candidate, skills: [Skill]) -> Level? {
  spec known = established_count(candidate, skills)
  claim (result is none) == (known == 0)
  claim if result is some(level) {
    level == (established_total(candidate, skills) + known / 2) / known
  }

  // However many skills are untested, they can't pull the average under the lowest real rating.
  claim every floor: Score {
    if skills.all(skill => is_always_rated_at_least(candidate, skill.id, floor))
        and result is some(level) {
      level >= floor * 10
    }
  }

  var total = 0, count = 0
  for skill in skills {
    total += finding(candidate, skill.id).level() else continue
    count += 1
  }

  if count == 0 { none } else { (total + count / 2) / count }
}

// The average is just what it would be if the job didn't list the untested skills at all.
pub proof fn untested_skills_do_not_count(candidate: Candidate, skills: [Skill], tested: [Skill]) {
  require tested == skills.filter(skill => candidate.is_rated_on(skill.id))
  claim average(candidate, skills) == average(candidate, tested)
}
