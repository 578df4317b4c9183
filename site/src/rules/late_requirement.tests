import ./helpers { card, job_with, optional, person, required }
import ./pipeline { add_scorecard, move }

const ada = CandidateId("Ada")
const bo = CandidateId("Bo")
const excuse = Exception { reason: "She wrote the book on it.", signed_by: "Mo" }

test "a late requirement gives an exception only to the offers that need one" {
  rated = person("Bo", [card("Ivo", [("SQL", 3)])])
  var job = job_with([optional("SQL")], [person("Ada"), rated, person("Cy")], openings: 2)
  move(edit job, ada, :offer)
  move(edit job, bo, :offer)
  require_late(edit job, required("SQL"), excuse)
  expect job.skills == [required("SQL")]
  expect job.candidates.map(it => it.exceptions.size) == [1, 0, 0]
}

test "a need that someone else has signed for is gone once its offer is rated or taken back" {
  sql = required("SQL")
  var job = job_with([optional("SQL")], [person("Ada")])
  move(edit job, ada, :offer)
  expect need(job, sql, [ada]) == :needed_by(job.candidates)
  require_late(edit job, sql, excuse)
  expect need(job, sql, [ada]) == :signed_first and need(job, sql, [bo]) == :gone
  if each(true, false) {
    add_scorecard(edit job, ada, card("Ivo", [("SQL", 3)]))
  } else {
    move(edit job, ada, :interviews)
  }

  expect need(job, sql, [ada]) == :gone
}
