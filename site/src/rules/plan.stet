// Builds a candidate's next interview from whatever is still unknown about them.
import ./candidate { Candidate }
import ./evidence { finding, opinions }
import ./interviewer { Interviewer, InterviewerId }
import ./job { Job }
import ./skill { Skill }

// How many skills an interview covers, unless someone chooses another length.
pub const usual_room = 3

pub data Topic { skill: Skill, interviewer: Interviewer }

// `later` has the gaps that there's no time for, `unstaffed` those that nobody can ask about, and
// `booked` those that are in a booking already.
pub data Plan {
  topics: List<Topic>,
  later: List<Skill>,
  unstaffed: List<Skill>,
  booked: List<Skill>,
}

// One interviewer's share of a plan.
pub data Session { interviewer: Interviewer, skills: List<Skill> }

// What holds up an offer comes first, then the other required skills, and then the rest.
fn urgency(candidate: Candidate, skill: Skill) -> Int {
  if candidate.is_held_up_by(skill) { 0 } else if skill.is_required { 1 } else { 2 }
}

// The skills that are untested or disputed, most urgent first, and otherwise in the job's order.
pub fn gaps(job: Job, candidate: Candidate) -> List<Skill> {
  claim is_permutation(
    result,
    job.skills.filter(skill => finding(candidate, skill.id) is not :established(_)),
  )
  claim every i in 1..result.size {
    if candidate.is_held_up_by(result[i]) { candidate.is_held_up_by(result[i - 1]) }
  }

  claim every i in 1..result.size { result[i - 1].is_required or not result[i].is_required }

  unknown = job.skills.filter(skill => finding(candidate, skill.id) is not :established(_))
  unknown.sorted_by(skill => urgency(candidate, skill))
}

// The required skills that are untested in the most candidates who are still in play.
pub fn blind_spots(job: Job) -> List<Skill> {
  required = job.skills.filter(skill => skill.is_required)
  most = required.map(skill => times_untested(job, skill)).max() else 0
  required.filter(skill => most > 0 and times_untested(job, skill) == most)
}

fn times_untested(job: Job, skill: Skill) -> Int {
  job.candidates.count(candidate => candidate.exit is none and not candidate.is_rated_on(skill.id))
}

// A dispute needs a new voice, so nobody is asked to rate the same skill again.
pub fn can_ask(interviewer: Interviewer, candidate: Candidate, skill: Skill) -> Bool {
  claim result
    == (not interviewer.is_away
      and interviewer.skills.has(skill.id)
      and not opinions(candidate, skill.id).has(interviewer.id))

  has_rated = candidate.scorecards.any(
    card => card.interviewer == interviewer.id and card.ratings.has(skill.id)
  )
  not interviewer.is_away and interviewer.skills.has(skill.id) and not has_rated
}

spec fn scorecards_by(job: Job, id: InterviewerId) -> Int {
  job.candidates.sum(candidate => candidate.scorecards.count(card => card.interviewer == id))
}

// How many scorecards someone has written for this job.
pub fn scorecard_count(job: Job, id: InterviewerId) -> Int {
  claim result == scorecards_by(job, id)

  job.candidates.sum(candidate => candidate.scorecards.count(card => card.interviewer == id))
}

// How many bookings someone has in this job.
pub fn booking_count(job: Job, id: InterviewerId) -> Int {
  job.bookings.count(booking => booking.interviewer == id)
}

// The order of preference that README.md gives.
spec fn is_better_choice(
  a: Interviewer,
  b: Interviewer,
  job: Job,
  candidate: Candidate,
  remaining: [Skill],
  so_far: [Topic],
) -> Bool {
  is_a_in = so_far.any(topic => topic.interviewer.id == a.id)
  is_b_in = so_far.any(topic => topic.interviewer.id == b.id)
  if is_a_in != is_b_in { return is_a_in }

  a_covers = remaining.count(skill => can_ask(a, candidate, skill))
  b_covers = remaining.count(skill => can_ask(b, candidate, skill))
  if a_covers != b_covers { return a_covers > b_covers }

  a_bookings = job.bookings.count(booking => booking.interviewer == a.id)
  b_bookings = job.bookings.count(booking => booking.interviewer == b.id)
  if a_bookings != b_bookings { return a_bookings < b_bookings }
  scorecards_by(job, a.id) < scorecards_by(job, b.id)
}

// Chooses who asks about the first of the `remaining` skills. To keep the interview small, that's
// someone who's already in it, or else whoever can cover most. A tie goes to the least busy.
fn choose(job: Job, candidate: Candidate, remaining: [Skill], so_far: [Topic]) -> Interviewer {
  require remaining.size > 0
  claim job.panel.has(result) and can_ask(result, candidate, remaining[0])
  claim every other in job.panel {
    if can_ask(other, candidate, remaining[0]) {
      not is_better_choice(other, result, job, candidate, remaining, so_far)
    }
  }

  able = job.panel.filter(person => can_ask(person, candidate, remaining[0]))
  able.min_by(person => {
    is_extra = not so_far.any(topic => topic.interviewer.id == person.id)
    reach = remaining.count(skill => can_ask(person, candidate, skill))
    (is_extra, -reach, booking_count(job, person.id), scorecard_count(job, person.id))
  }) else panic("only a skill that someone can ask about is on the agenda")
}

spec fn times_booked(job: Job, candidate: Candidate, skill: Skill) -> Int {
  job.bookings.count(it => it.candidate == candidate.id and it.questions.has(skill.id))
}

fn is_booked(job: Job, candidate: Candidate, skill: Skill) -> Bool {
  claim times_booked(job, candidate, skill) == if result { 1 } else { 0 }

  job.bookings.any(it => it.candidate == candidate.id and it.questions.has(skill.id))
}

fn is_staffed(job: Job, candidate: Candidate, skill: Skill) -> Bool {
  job.panel.any(person => can_ask(person, candidate, skill))
}

// `room` is how many skills there's time for.
pub fn next_interview(job: Job, candidate: Candidate, room: Size) -> Plan {
  claim result.topics.size <= room and (result.later.is_empty() or result.topics.size == room)
  claim every topic in result.topics {
    finding(candidate, topic.skill.id) is not :established(_)
      and job.panel.has(topic.interviewer)
      and can_ask(topic.interviewer, candidate, topic.skill)
  }

  claim every skill in result.unstaffed {
    not job.panel.any(person => can_ask(person, candidate, skill))
  }

  // Nobody is called in for a skill that someone who's already there could ask about.
  claim every at, topic in result.topics {
    if result.topics[..at].any(it => can_ask(it.interviewer, candidate, topic.skill)) {
      result.topics[..at].any(it => it.interviewer.id == topic.interviewer.id)
    }
  }

  // The time goes to the most urgent gaps that aren't booked, and that someone can ask about.
  claim result.topics.map(topic => topic.skill) + result.later
    == gaps(job, candidate)
      .filter(skill => not is_booked(job, candidate, skill))
      .filter(skill => is_staffed(job, candidate, skill))

  claim result.unstaffed
    == gaps(job, candidate)
      .filter(skill => not is_booked(job, candidate, skill))
      .filter(skill => not is_staffed(job, candidate, skill))

  claim result.booked
    == gaps(job, candidate).filter(skill => times_booked(job, candidate, skill) > 0)

  unknown = gaps(job, candidate)
  booked = unknown.filter(skill => is_booked(job, candidate, skill))
  unbooked = unknown.filter(skill => not is_booked(job, candidate, skill))
  staffed = unbooked.filter(skill => is_staffed(job, candidate, skill))
  unstaffed = unbooked.filter(skill => not is_staffed(job, candidate, skill))
  prove every skill in staffed { finding(candidate, skill.id) is not :established(_) }

  agenda = staffed[..min(room, staffed.size)]
  var topics = List<Topic>()
  for at, skill in agenda {
    invariant topics.map(topic => topic.skill) == agenda[..at]

    topics.push(Topic { skill, interviewer: choose(job, candidate, agenda[at..], topics) })
  }

  Plan { topics, later: staffed[agenda.size..], unstaffed, booked }
}

// What the claims about a plan's lists come to, for any one skill that's untested or disputed.
pub proof fn no_gap_is_forgotten(
  job: Job,
  candidate: Candidate,
  room: Size,
  plan: Plan,
  skill: Skill,
) {
  require next_interview(job, candidate, room) returns _
  require identical(plan, next_interview(job, candidate, room))
  require gaps(job, candidate) returns _  // It has, since `next_interview` calls it.
  require job.skills.has(skill) and finding(candidate, skill.id) is not :established(_)

  claim plan.topics.any(topic => topic.skill == skill)
    or plan.later.has(skill)
    or plan.unstaffed.has(skill)
    or plan.booked.has(skill)

  // It's exactly one of these: in one booking, proposed, left for later, or without anyone to ask.
  claim if job.skills.count(it => it == skill) == 1 {
    times_booked(job, candidate, skill)
        + plan.topics.map(topic => topic.skill).count(it => it == skill)
        + plan.later.count(it => it == skill)
        + plan.unstaffed.count(it => it == skill)
      == 1
  }

  // Each split of the gaps keeps every copy of the skill, on one side or the other.
  spec unknown = gaps(job, candidate)
  spec unbooked = unknown.filter(it => not is_booked(job, candidate, it))
  spec staffed = unbooked.filter(it => is_staffed(job, candidate, it))
  spec proposed = plan.topics.map(topic => topic.skill)
  prove proposed + plan.later == staffed
  prove unknown.count(it => it == skill) == job.skills.count(it => it == skill)
  prove times_booked(job, candidate, skill) == if is_booked(job, candidate, skill) { 1 } else { 0 }
  prove unbooked.count(it => it == skill)
    == if is_booked(job, candidate, skill) { 0 } else { unknown.count(it => it == skill) }
  prove staffed.count(it => it == skill) + plan.unstaffed.count(it => it == skill)
    == unbooked.count(it => it == skill)
  prove proposed.count(it => it == skill) + plan.later.count(it => it == skill)
    == staffed.count(it => it == skill)
  prove staffed.has(skill) or plan.unstaffed.has(skill) or plan.booked.has(skill)
  prove if staffed.has(skill) { proposed.has(skill) or plan.later.has(skill) }
}

pub fn Plan.sessions(self) -> List<Session> {
  var sessions = Map<InterviewerId, Session>()
  for topic in @topics {
    empty = Session { interviewer: topic.interviewer, skills: [] }
    sessions.get_or_insert(topic.interviewer.id, empty).skills.push(topic.skill)
  }

  sessions.values()
}

// The skill's own questions and some that suit any skill, less those that this candidate has
// already been asked. Once they've heard them all, every one is offered again.
pub fn questions(candidate: Candidate, skill: Skill) -> List<Text> {
  claim result.size > 0

  var all: List<Text> = skill.questions.map(question => "{question}")
  all.push("Tell me about recent work where “{skill.name}” mattered. What was your own part?")
  all.push("When has “{skill.name}” gone wrong for you, and what do you do differently now?")

  asked = candidate.scorecards.filter_map(card => card.ratings.get(skill.id)?.question)
  fresh = all.filter(question => not asked.has(question))
  if fresh.is_empty() { all } else { fresh }
}
