import ./candidate { Exception }
import ./helpers { booking_of, card, job_with, judge, optional, person, required }
import ./skill { SkillId }

fn names(skills: [Skill]) -> Text { skills.map(skill => skill.name).join(", ") }

fn outline(plan: Plan) -> List<Text> {
  plan.sessions().map(session => "{session.interviewer.name}: {names(session.skills)}")
}

test "what holds up an offer comes before a dispute, an excepted skill or a nice-to-have" {
  var ada = person("Ada", [card("Ivo", [("SQL", 4), ("Go", 3)]), card("Jo", [("SQL", 2)])])
  ada.exceptions[SkillId("Maths")] = Exception { reason: "She has a PhD.", signed_by: "Mo" }
  skills = [optional("CSS"), required("SQL"), required("Go"), required("Maths"), required("Tact")]
  expect names(gaps(job_with(skills, [ada]), ada)) == "Tact, SQL, Maths, CSS"
}

test "a dispute goes to someone who hasn't rated the skill, and isn't away" {
  ada = person("Ada", [card("Ivo", [("SQL", 4)]), card("Jo", [("SQL", 2)])])
  var job = job_with([required("SQL")], [ada])
  job.panel = [judge("Ivo", ["SQL"]), judge("Jo", ["SQL"]), judge("Kit", ["SQL"])]
  expect outline(next_interview(job, ada, 3)) == ["Kit: SQL"]
  job.panel[2].is_away = true
  expect names(next_interview(job, ada, 3).unstaffed) == "SQL"
}

test "one person who can cover everything is preferred to two" {
  var job = job_with([required("SQL"), required("Go")], [])
  job.panel = [judge("Ivo", ["SQL"]), judge("Jo", ["Go"]), judge("Kit", ["SQL", "Go"])]
  expect outline(next_interview(job, person("Ada"), 2)) == ["Kit: SQL, Go"]
}

test "between equals, the one with fewer scorecards is asked" {
  var job = job_with([required("SQL")], [person("Bo", [card("Ivo", [("SQL", 3)])])])
  job.panel = [judge("Ivo", ["SQL"]), judge("Jo", ["SQL"])]
  expect outline(next_interview(job, person("Ada"), 2)) == ["Jo: SQL"]
}

test "fewer bookings count before fewer scorecards, and after covering more" {
  var job = job_with([required("SQL"), required("Go")], [person("Bo", [card("Ivo", [("SQL", 3)])])])
  job.panel = [judge("Jo", ["SQL", "Go"]), judge("Ivo", ["SQL"])]
  job.put_booking(booking_of("Bo", "Jo", 600, ["Go"]))
  expect outline(next_interview(job, person("Ada"), 1)) == ["Ivo: SQL"]
  expect outline(next_interview(job, person("Ada"), 2)) == ["Jo: SQL, Go"]
}

test "a booked skill is left out for its own candidate, even if nobody could now ask about it" {
  var job = job_with([required("SQL"), required("Tact"), required("Go")], [person("Ada")])
  job.panel = [judge("Ivo", ["SQL", "Go"])]
  job.put_booking(booking_of("Ada", "Ivo", 600, ["SQL", "Tact"]))
  plan = next_interview(job, person("Ada"), 1)
  expect outline(plan) == ["Ivo: Go"] and names(plan.booked) == "SQL, Tact"
  expect plan.later == [] and plan.unstaffed == []
  expect outline(next_interview(job, person("Bo"), 1)) == ["Ivo: SQL"]
}

test "a skill that nobody can ask about takes none of the time" {
  var job = job_with([required("Tact"), required("SQL"), required("Go")], [])
  job.panel = [judge("Ivo", ["SQL", "Go"])]
  plan = next_interview(job, person("Ada"), 1)
  expect outline(plan) == ["Ivo: SQL"]
    and names(plan.later) == "Go"
    and names(plan.unstaffed) == "Tact"
}

test "a question isn't proposed again until all have been asked" {
  sql = Skill { ..required("SQL"), questions: ["Why an index?", "Why a join?"] }
  var ada = person("Ada"), asked = List<Text>()
  for _ in 0..5 {
    var next = card("Ivo", [("SQL", 3)])
    asked.push(questions(ada, sql)[0])
    if edit next.ratings.get(sql.id) is some(rating) { rating.question = asked.last() }
    ada.scorecards.push(next)
  }

  expect asked[..2] == ["Why an index?", "Why a join?"]
  expect Set.of(asked).size == 4 and asked[4] == asked[0]
}

test "a blind spot is a required skill, counted among those who are still in play" {
  ada = person("Ada", [card("Ivo", [("SQL", 3)])])
  gone = Candidate { ..person("Bo", [card("Ivo", [("Go", 3)])]), exit: :pay }
  skills = [required("SQL"), required("Go"), optional("CSS")]
  expect names(blind_spots(job_with(skills, [ada, gone]))) == "Go"
  expect blind_spots(job_with(skills, [])) == []
}

test "someone who's already there is preferred to one who's less busy, or could cover more" {
  skills = [required("SQL"), required("Go"), required("Tact")]
  var job = job_with(skills, [person("Bo", [card("Ivo", [("SQL", 3)])])])
  job.panel = [judge("Jo", ["Go", "Tact"]), judge("Ivo", ["SQL", "Go"])]
  expect outline(next_interview(job, person("Ada"), 2)) == ["Ivo: SQL, Go"]
  expect outline(next_interview(job, person("Ada"), 3)) == ["Ivo: SQL, Go", "Jo: Tact"]
}

type Judge = ivo | jo | kit

test "each interviewer has one session, with just their own topics" (askers: List<Judge>) {
  topics = List.filled_by(askers.size, at => Topic {
    skill: required("Skill {at}"),
    interviewer: judge(askers[at].name, []),
  })

  sessions = Plan { topics, later: [], unstaffed: [], booked: [] }.sessions()
  expect sessions.size == Set.of(askers).size
  for topic in topics {
    skills = topics.filter(it => it.interviewer == topic.interviewer).map(it => it.skill)
    expect sessions.has(Session { interviewer: topic.interviewer, skills })
  }
}
