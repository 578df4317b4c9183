import ./helpers { booking_of, card, job_with, judge, optional, person, required }

test "an offer needs a rating for each required skill, however low, and for no other" {
  var job = job_with([required("SQL"), optional("Go")], [person("Ada")])
  expect job.update_candidate(Candidate { ..person("Ada"), stage: :offer }) fails :unrated_skill
  job.update_candidate(Candidate { ..person("Ada", [card("Ivo", [("SQL", 1)])]), stage: :offer })
  expect job.free_openings() == 0
}

test "open and accepted offers share the openings" {
  var job = job_with(
    [],
    [
      Candidate { ..person("Ada"), stage: :hired },
      Candidate { ..person("Bo"), stage: :offer },
      person("Cy"),
    ],
    openings: 2,
  )
  expect job.update_candidate(Candidate { ..person("Cy"), stage: :offer }) fails :too_many_offers
  expect job.set_openings(1) fails :too_many_offers
  job.set_openings(3)
  job.update_candidate(Candidate { ..person("Cy"), stage: :offer })
}

test "a skill can't become required behind an offer's back" {
  var job = job_with([optional("Go")], [Candidate { ..person("Ada"), stage: :offer }])
  expect job.put_skill(required("Go")) fails :unrated_skill
  expect job.put_skill(required("SQL")) fails :unrated_skill
  job.remove_candidate(CandidateId("Ada"))
  job.put_skill(required("Go"))
  expect job.skills == [required("Go")]
}

test "candidates and skills can be put in order" {
  var job = job_with([required("SQL"), required("Go")], [person("Ada"), person("Bo"), person("Cy")])
  job.reorder_candidate(CandidateId("Ada"), CandidateId("Cy"))
  job.reorder_skill(SkillId("SQL"), none)
  expect job.candidates.map(it => it.name) == ["Bo", "Ada", "Cy"]
  expect job.skills.map(it => it.name) == ["Go", "SQL"]
}

// With a second Ada, `require_late` gave the exception to the wrong one, and then failed halfway.
test "two candidates can't share an id" {
  var job = job_with([], [person("Ada")])
  expect job.add_candidate(CandidateId("Ada"), "Another Ada", "") fails :already_added
}

test "a saved job reads back as it was" (
  skills: List<Skill>,
  people: List<Candidate>,
  panel: List<Interviewer>,
) {
  var job = job_with([], [], openings: people.size + 1)
  job.panel = panel
  for at, candidate in people {
    id = CandidateId("{at}")
    job.add_candidate(id, candidate.name, "")
    job.update_candidate(Candidate { ..candidate, id })
  }

  for skill in skills {
    job.put_skill(skill) catch _ { job.put_skill(Skill { ..skill, is_required: false }) }
  }

  expect json.try_decode<Job>(json.encode(job)) == job
}

// Ivo has Ada from minute 600 to 630.
fn booked_job() -> Job {
  var job =
    job_with([optional("SQL"), optional("Go"), optional("CSS")], [person("Ada"), person("Bo")])
  job.panel = [judge("Ivo", []), judge("Jo", [])]
  job.put_booking(booking_of("Ada", "Ivo", 600, ["SQL", "Go"]))
  job
}

test "a booking can't overlap its candidate's or its interviewer's, but can be back to back" {
  (candidate, interviewer) = each(("Ada", "Jo"), ("Bo", "Ivo"))
  var job = booked_job()
  overlapping = booking_of(candidate, interviewer, each(586, 600, 629), ["CSS"])
  expect job.put_booking(overlapping) fails :clash(NamedBooking {
    job: "Engineer",
    candidate: "Ada",
    interviewer: "Ivo",
    ..,
  })

  job.put_booking(booking_of(candidate, interviewer, each(585, 630), ["CSS"]))
  expect job.bookings.size == 2
}

test "other people can meet at the same time, and a booking isn't in its own way" {
  var job = booked_job()
  job.put_booking(booking_of("Bo", "Jo", 600, ["SQL"]))
  job.put_booking(booking_of("Ada", "Ivo", 615, ["SQL", "Go"]))
  expect job.bookings.map(it => (it.start, it.end())) == [(600, 615), (615, 645)]
}

test "a booking needs a candidate, and skills of the job that they aren't booked for" {
  var job = booked_job()
  expect job.put_booking(booking_of("Ada", "Jo", 900, ["CSS", "Go"])) fails :already_booked
  expect job.put_booking(booking_of("Bo", "Jo", 900, ["Tact"])) fails :not_found
  expect job.put_booking(booking_of("Bo", "Jo", 900, [])) fails :not_found
  expect job.put_booking(booking_of("Cy", "Jo", 900, ["Go"])) fails :not_found
}

test "a candidate's bookings go when they're hired, drop out or are deleted, and not at an offer" {
  var job = booked_job()
  job.put_booking(booking_of("Bo", "Jo", 600, ["SQL"]))
  job.update_candidate(Candidate { ..person("Ada"), stage: :offer })
  expect job.bookings.size == 2
  job.update_candidate(
    each(Candidate { ..person("Ada"), stage: :hired }, Candidate { ..person("Ada"), exit: :pay })
  )
  expect job.bookings == [booking_of("Bo", "Jo", 600, ["SQL"])]
  expect job.put_booking(booking_of("Ada", "Ivo", 0, ["Go"])) fails :cannot_be_interviewed
  job.remove_candidate(CandidateId("Bo"))
  expect job.bookings == []
}

test "a deleted skill shortens a booking, and an empty one goes" {
  var job = booked_job()
  job.remove_skill(SkillId("SQL"))
  expect job.bookings.map(it => it.when()) == ["Thursday 1 January 1970, 10:00 to 10:15"]
  job.remove_skill(SkillId("Go"))
  expect job.bookings == []
}
