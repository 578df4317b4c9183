import json
import ./helpers { booking_of, job_with, judge, optional, person }
import ./job { NamedBooking }

const second = JobId("second")

// In the first job, Émile has Ada from minute 600 to 630. The second has no bookings.
fn two_jobs(interviewer: Str) -> Jobs {
  var first = job_with([optional("SQL"), optional("Go")], [person("Ada")])
  first.panel = [judge("Émile", [])]
  first.put_booking(booking_of("Ada", "Émile", 600, ["SQL", "Go"]))

  var jobs: Jobs = [first]
  add_job(edit jobs, second, "Buyer", 1)
  change_job(edit jobs, second, job => {
    job.put_skill(optional("SQL"))
    job.add_candidate(person("Ada").id, "Ada", "")
    job.panel = [judge(interviewer, [])]
  })

  jobs
}

fn book_in_second(edit jobs: Jobs, booking: Booking) {
  change_job(edit jobs, second, job => job.put_booking(booking))
}

test "an interviewer of the same name can't be booked in two jobs at once" {
  name = each("Émile", "E\u{301}MILE")
  var jobs: Jobs = two_jobs(name)
  expect book_in_second(edit jobs, booking_of("Ada", name, each(586, 629), ["SQL"])) fails :clash(
    NamedBooking { job: "Engineer", candidate: "Ada", interviewer: "Émile", .. }
  )
  expect jobs == two_jobs(name)
  book_in_second(edit jobs, booking_of("Ada", name, each(585, 630), ["SQL"]))
  expect jobs.map(job => job.bookings.size) == [1, 1]
}

test "candidates in different jobs are different people, and so are Émile and Emile" {
  var jobs: Jobs = two_jobs("Emile")
  book_in_second(edit jobs, booking_of("Ada", "Emile", 600, ["SQL"]))
  expect change_job(edit jobs, second, job => job.panel[0].name = "Émile") fails :clash(_)
}

test "a deleted job's bookings are in nobody's way" {
  var jobs: Jobs = two_jobs("Émile")
  remove_job(edit jobs, JobId("job"))
  book_in_second(edit jobs, booking_of("Ada", "Émile", 600, ["SQL"]))
  expect jobs.map(job => job.bookings.size) == [1]
}

test "saved jobs read back, unless they have an interviewer in two places" {
  var jobs: Jobs = two_jobs("Émile")
  book_in_second(edit jobs, booking_of("Ada", "Émile", 630, ["SQL"]))
  saved = json.encode(jobs)
  expect json.try_decode<Jobs>(saved) == jobs
  expect json.try_decode<Jobs>(saved.replace(`"start":630`, `"start":629`)) is none
}

fn names(jobs: Jobs) -> List<Text> { jobs.map(job => job.panel.map(it => "{it.name}").join(", ")) }

test "a rename reaches every job that lists the person, however it's typed there" {
  var jobs: Jobs = two_jobs(each("Émile", "E\u{301}MILE"))
  book_in_second(edit jobs, booking_of("Ada", jobs[1].panel[0].name, 630, ["SQL"]))
  name = each("Milo", "émile")
  rename_interviewer(edit jobs, "Émile", name)
  expect names(jobs) == [name, name]
  expect jobs.map(job => job.named(job.bookings[0]).interviewer) == [name, name]
}

test "a name that's taken in any of their jobs is refused in all of them" {
  var jobs: Jobs = two_jobs("Émile")
  change_job(edit jobs, second, job => job.panel.push(judge("Jo", [])))
  expect rename_interviewer(edit jobs, "Émile", "JO") fails :name_taken_in("Buyer")
  expect names(jobs) == ["Émile", "Émile, Jo"]
}

test "a rename makes one person of two in different jobs, unless their bookings overlap" {
  (was, name, merged) = each(("Jo", "ÉMILE", "Émile | ÉMILE"), ("Émile", "jo", "jo | Jo"))
  var jobs: Jobs = two_jobs("Jo")
  book_in_second(edit jobs, booking_of("Ada", "Jo", each(586, 629), ["SQL"]))
  expect rename_interviewer(edit jobs, was, name) fails :would_double_book(
    NamedBooking { job: "Engineer", interviewer: "Émile", .. },
    NamedBooking { job: "Buyer", interviewer: "Jo", .. },
  )
  expect names(jobs) == ["Émile", "Jo"]

  book_in_second(edit jobs, booking_of("Ada", "Jo", each(585, 630), ["SQL"]))
  rename_interviewer(edit jobs, was, name)
  expect names(jobs).join(" | ") == merged
  expect book_in_second(edit jobs, booking_of("Ada", "Jo", 600, ["SQL"])) fails :clash(_)
}

// As an older page could save them: the second job has "Émile" with a zero-width space, and has him
// booked at minute 615.
fn booked_as_two() -> Jobs {
  var jobs: Jobs = two_jobs("Jo")
  book_in_second(edit jobs, booking_of("Ada", "Jo", 615, ["SQL"]))
  saved = json.encode(jobs).replace(`"name":"Jo"`, "\"name\":\"Émile\u{200b}\"")
  json.try_decode<Jobs>(saved) else panic("an older save opens")
}

test "lookalikes who were saved in bookings that overlap keep them, but can't take new time" {
  var jobs: Jobs = booked_as_two()
  change_job(edit jobs, second, job => job.panel[0].is_away = true)
  book_in_second(edit jobs, booking_of("Ada", "Jo", 615, ["SQL"]))
  expect book_in_second(edit jobs, booking_of("Ada", "Jo", each(614, 616), ["SQL"])) fails :clash(_)
  change_job(edit jobs, JobId("job"), job => job.remove_skill(optional("Go").id))
  expect jobs.map(job => job.bookings[0].minutes()) == [15, 15]
}

test "they're two people for a rename, until their bookings no longer overlap" {
  var jobs: Jobs = booked_as_two()
  expect rename_interviewer(edit jobs, "Émile\u{200b}", "Émile") fails :would_double_book(_, _)
  rename_interviewer(edit jobs, "Émile", "ÉMILE")
  expect names(jobs) == ["ÉMILE", "Émile\u{200b}"]
  book_in_second(edit jobs, booking_of("Ada", "Jo", 630, ["SQL"]))
  rename_interviewer(edit jobs, "ÉMILE", "Milo")
  expect names(jobs) == ["Milo", "Milo"]
}

test "lookalikes who were saved in one job can change their capitals, but not take a third spelling" {
  var jobs: Jobs = two_jobs("Ann  Lee")
  change_job(edit jobs, second, job => job.panel.push(judge("Ann Lee", [])))
  expect rename_interviewer(
    edit jobs,
    "Ann  Lee",
    each("Ann Lee", "Ann   Lee"),
  ) fails :name_taken_in(_)
  rename_interviewer(edit jobs, "Ann  Lee", "ANN  LEE")
  expect names(jobs) == ["Émile", "ANN  LEE, Ann Lee"]
}
