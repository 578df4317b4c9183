import ./helpers { card, job_with, optional, person, required }

test "an offer needs a rating for each required skill, however low, and for no other" {
  var job = job_with([required("SQL"), optional("Go")], [person("Ada")])
  expect job.update_candidate(Candidate { ..person("Ada"), stage: :offer }) fails :unrated_skill
  job.update_candidate(Candidate { ..person("Ada", [card("Ivo", [("SQL", 1)])]), stage: :offer })
  expect job.free_openings() == 0
}

test "open and accepted offers share the openings" {
  var job = job_with(
    [],
    [
      Candidate { ..person("Ada"), stage: :hired },
      Candidate { ..person("Bo"), stage: :offer },
      person("Cy"),
    ],
    openings: 2,
  )
  expect job.update_candidate(Candidate { ..person("Cy"), stage: :offer }) fails :too_many_offers
  expect job.set_openings(1) fails :too_many_offers
  job.set_openings(3)
  job.update_candidate(Candidate { ..person("Cy"), stage: :offer })
}

test "a skill can't become required behind an offer's back" {
  var job = job_with([optional("Go")], [Candidate { ..person("Ada"), stage: :offer }])
  expect job.put_skill(required("Go")) fails :unrated_skill
  expect job.put_skill(required("SQL")) fails :unrated_skill
  job.remove_candidate(CandidateId("Ada"))
  job.put_skill(required("Go"))
  expect job.skills == [required("Go")]
}

test "candidates and skills can be put in order" {
  var job = job_with([required("SQL"), required("Go")], [person("Ada"), person("Bo"), person("Cy")])
  job.reorder_candidate(CandidateId("Ada"), CandidateId("Cy"))
  job.reorder_skill(SkillId("SQL"), none)
  expect job.candidates.map(it => it.name) == ["Bo", "Ada", "Cy"]
  expect job.skills.map(it => it.name) == ["Go", "SQL"]
}

// With a second Ada, `require_late` gave the exception to the wrong one, and then failed halfway.
test "two candidates can't share an id" {
  var job = job_with([], [person("Ada")])
  expect job.add_candidate(CandidateId("Ada"), "Another Ada", "") fails :already_added
}

test "a saved job reads back as it was" (
  skills: List<Skill>,
  people: List<Candidate>,
  panel: List<Interviewer>,
) {
  var job = job_with([], [], openings: people.size + 1)
  job.panel = panel
  for at, candidate in people {
    id = CandidateId("{at}")
    job.add_candidate(id, candidate.name, "")
    job.update_candidate(Candidate { ..candidate, id })
  }

  for skill in skills {
    job.put_skill(skill) catch _ { job.put_skill(Skill { ..skill, is_required: false }) }
  }

  expect json.try_decode<Job>(json.encode(job)) == job
}
