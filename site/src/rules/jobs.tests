import json
import ./helpers { booking_of, job_with, judge, optional, person }
import ./job { NamedBooking }

const second = JobId("second")

// In the first job, Émile has Ada from minute 600 to 630. The second has no bookings.
fn two_jobs(interviewer: Str) -> Jobs {
  var first = job_with([optional("SQL"), optional("Go")], [person("Ada")])
  first.panel = [judge("Émile", [])]
  first.put_booking(booking_of("Ada", "Émile", 600, ["SQL", "Go"]))

  var jobs: Jobs = [first]
  add_job(edit jobs, second, "Buyer", 1)
  change_job(edit jobs, second, job => {
    job.put_skill(optional("SQL"))
    job.add_candidate(person("Ada").id, "Ada", "")
    job.panel = [judge(interviewer, [])]
  })

  jobs
}

fn book_in_second(edit jobs: Jobs, booking: Booking) {
  change_job(edit jobs, second, job => job.put_booking(booking))
}

test "an interviewer of the same name can't be booked in two jobs at once" {
  name = each("Émile", "E\u{301}MILE")
  var jobs: Jobs = two_jobs(name)
  expect book_in_second(edit jobs, booking_of("Ada", name, each(586, 629), ["SQL"])) fails :clash(
    NamedBooking { job: "Engineer", candidate: "Ada", interviewer: "Émile", .. }
  )
  expect jobs == two_jobs(name)
  book_in_second(edit jobs, booking_of("Ada", name, each(585, 630), ["SQL"]))
  expect jobs.map(job => job.bookings.size) == [1, 1]
}

test "candidates in different jobs are different people, and so are Émile and Emile" {
  var jobs: Jobs = two_jobs("Emile")
  book_in_second(edit jobs, booking_of("Ada", "Emile", 600, ["SQL"]))
  expect change_job(edit jobs, second, job => job.panel[0].name = "Émile") fails :clash(_)
}

test "a deleted job's bookings are in nobody's way" {
  var jobs: Jobs = two_jobs("Émile")
  remove_job(edit jobs, JobId("job"))
  book_in_second(edit jobs, booking_of("Ada", "Émile", 600, ["SQL"]))
  expect jobs.map(job => job.bookings.size) == [1]
}

test "saved jobs read back, unless they have an interviewer in two places" {
  var jobs: Jobs = two_jobs("Émile")
  book_in_second(edit jobs, booking_of("Ada", "Émile", 630, ["SQL"]))
  saved = json.encode(jobs)
  expect json.try_decode<Jobs>(saved) == jobs
  expect json.try_decode<Jobs>(saved.replace(`"start":630`, `"start":629`)) is none
}

// As an older page could save them: the second job has "Émile" with a zero-width space, and has him
// booked at minute 615.
fn booked_as_two() -> Jobs {
  var jobs: Jobs = two_jobs("Jo")
  book_in_second(edit jobs, booking_of("Ada", "Jo", 615, ["SQL"]))
  saved = json.encode(jobs).replace(`"name":"Jo"`, "\"name\":\"Émile\u{200b}\"")
  json.try_decode<Jobs>(saved) else panic("an older save opens")
}

test "lookalikes who were saved in bookings that overlap keep them, but can't take new time" {
  var jobs: Jobs = booked_as_two()
  change_job(edit jobs, second, job => job.panel[0].is_away = true)
  book_in_second(edit jobs, booking_of("Ada", "Jo", 615, ["SQL"]))
  expect book_in_second(edit jobs, booking_of("Ada", "Jo", each(614, 616), ["SQL"])) fails :clash(_)
  change_job(edit jobs, JobId("job"), job => job.remove_skill(optional("Go").id))
  expect jobs.map(job => job.bookings[0].minutes()) == [15, 15]
}
