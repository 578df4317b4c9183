import ./candidate { Exception }
import ./helpers { booking_of, card, job_with, judge, optional, person, required }

// Jo has rated Ada on SQL, and Kit can't judge Go.
fn team() -> Job {
  var job = job_with([required("SQL"), required("Go")], [person("Ada", [card("Jo", [("SQL", 2)])])])
  job.panel = [
    judge("Ivo", ["SQL", "Go"]),
    judge("Jo", ["SQL", "Go"]),
    judge("Kit", ["SQL"]),
    Interviewer { ..judge("Lee", ["SQL", "Go"]), is_away: true },
  ]

  job
}

test "a booking goes only to someone who could be proposed for all of its skills" {
  var job = team()
  expect able_interviewers(job, CandidateId("Ada"), [SkillId("Go")]).map(it => it.name)
    == ["Ivo", "Jo"]
  if each(false, true) { book(edit job, booking_of("Ada", "Ivo", 0, ["SQL", "Go"])) }
  unable = each("Jo", "Kit", "Lee", "Nobody")
  expect book(edit job, booking_of("Ada", unable, 0, ["SQL", "Go"])) fails :cannot_ask
}

test "someone who has gone away can keep a booking at another time" {
  var job = team()
  book(edit job, booking_of("Ada", "Ivo", 0, ["SQL", "Go"]))
  job.panel[0] = Interviewer { ..judge("Ivo", []), is_away: true }
  book(edit job, booking_of("Ada", "Ivo", 600, ["SQL", "Go"]))
  expect job.bookings.map(it => it.start) == [600]
}

test "a candidate's bookings are listed by their start" {
  var job = team()
  book(edit job, booking_of("Ada", "Ivo", 600, ["SQL"]))
  book(edit job, booking_of("Ada", "Jo", -600, ["Go"]))
  expect of_candidate(job, CandidateId("Ada")).map(it => it.start) == [-600, 600]
  expect of_candidate(job, CandidateId("Bo")) == []
}

test "a scorecard is owed from the minute that its booking ends" {
  var job = team()
  book(edit job, booking_of("Ada", "Ivo", 600, ["SQL", "Go"]))
  expect timetable(job, none, 629) == Timetable { owed: [], ahead: job.bookings }
  expect timetable(job, none, 630) == Timetable { owed: job.bookings, ahead: [] }
  expect timetable(job, InterviewerId("Jo"), 630) == Timetable { owed: [], ahead: [] }
}

test "a dispute or an excepted skill needs a booking, and a weak or a bonus skill doesn't" {
  var excepted = person("Ed")
  excepted.exceptions[SkillId("SQL")] = Exception { reason: "He wrote the book.", signed_by: "Mo" }
  split = [card("Ivo", [("SQL", 4)]), card("Jo", [("SQL", 2)])]
  job = job_with(
    [required("SQL"), optional("Go")],
    [
      Candidate { ..person("Ada", split), stage: :interviews },
      person("Bo", [card("Ivo", [("SQL", 1)])]),
      Candidate { ..person("Cy", split), stage: :offer },
      Candidate { ..person("Di"), exit: :pay },
      excepted,
    ],
  )

  expect needing_a_booking(job).map(it => it.name) == ["Ed", "Ada"]
}
