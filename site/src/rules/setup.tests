import ./helpers { job_with, judge, required }

test "a deleted skill leaves each interviewer with their others" {
  var job = job_with([required("SQL"), required("Go")], [])
  job.panel = [judge("Ivo", ["SQL", "Go"]), judge("Jo", ["SQL"])]
  remove_skill(edit job, SkillId("SQL"))
  expect job.panel == [judge("Ivo", ["Go"]), judge("Jo", [])]
}

test "an interviewer isn't listed twice" {
  var job = job_with([], [])
  save_interviewer(edit job, judge("Ivo", []))
  save_interviewer(edit job, judge("Ivo", ["SQL"]))
  expect save_interviewer(edit job, judge("IVO", [])) fails :name_taken
  expect job.panel == [judge("Ivo", ["SQL"])]
}
