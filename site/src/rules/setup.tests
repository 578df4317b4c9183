import ./helpers { booking_of, job_with, judge, person, required }

test "a deleted skill leaves each interviewer with their others" {
  var job = job_with([required("SQL"), required("Go")], [])
  job.panel = [judge("Ivo", ["SQL", "Go"]), judge("Jo", ["SQL"])]
  remove_skill(edit job, SkillId("SQL"))
  expect job.panel == [judge("Ivo", ["Go"]), judge("Jo", [])]
}

test "an interviewer isn't listed twice" {
  var job = job_with([], [])
  save_interviewer(edit job, judge("Ivo", []))
  save_interviewer(edit job, judge("Ivo", ["SQL"]))
  expect save_interviewer(edit job, judge("IVO", [])) fails :name_taken
  expect job.panel == [judge("Ivo", ["SQL"])]
}

test "an interviewer can't be removed while they have a booking" {
  var job = job_with([required("SQL")], [person("Ada")])
  job.panel = [judge("Ivo", ["SQL"])]
  job.put_booking(booking_of("Ada", "Ivo", 600, ["SQL"]))
  expect remove_interviewer(edit job, InterviewerId("Ivo")) fails :has_bookings
  job.cancel_booking(job.bookings[0].id)
  remove_interviewer(edit job, InterviewerId("Ivo"))
  expect job.panel == []
}
