// These share the helpers in jobs.tests.
import ./helpers { booking_of, judge }
import ./job { NamedBooking }

fn names(jobs: Jobs) -> List<Text> { jobs.map(job => job.panel.map(it => "{it.name}").join(", ")) }

test "a rename reaches every job that lists the person, however it's typed there" {
  var jobs: Jobs = two_jobs(each("Émile", "E\u{301}MILE"))
  book_in_second(edit jobs, booking_of("Ada", jobs[1].panel[0].name, 630, ["SQL"]))
  name = each("Milo", "émile")
  rename_interviewer(edit jobs, "Émile", name)
  expect names(jobs) == [name, name]
  expect jobs.map(job => job.named(job.bookings[0]).interviewer) == [name, name]
}

test "a name that's taken in any of their jobs is refused in all of them" {
  var jobs: Jobs = two_jobs("Émile")
  change_job(edit jobs, second, job => job.panel.push(judge("Jo", [])))
  expect rename_interviewer(edit jobs, "Émile", "JO") fails :name_taken_in("Buyer")
  expect names(jobs) == ["Émile", "Émile, Jo"]
}

test "a rename makes one person of two in different jobs, unless their bookings overlap" {
  (was, name, merged) = each(("Jo", "ÉMILE", "Émile | ÉMILE"), ("Émile", "jo", "jo | Jo"))
  var jobs: Jobs = two_jobs("Jo")
  book_in_second(edit jobs, booking_of("Ada", "Jo", each(586, 629), ["SQL"]))
  expect rename_interviewer(edit jobs, was, name) fails :would_double_book(
    NamedBooking { job: "Engineer", interviewer: "Émile", .. },
    NamedBooking { job: "Buyer", interviewer: "Jo", .. },
  )
  expect names(jobs) == ["Émile", "Jo"]

  book_in_second(edit jobs, booking_of("Ada", "Jo", each(585, 630), ["SQL"]))
  rename_interviewer(edit jobs, was, name)
  expect names(jobs).join(" | ") == merged
  expect book_in_second(edit jobs, booking_of("Ada", "Jo", 600, ["SQL"])) fails :clash(_)
}

test "they're two people for a rename, until their bookings no longer overlap" {
  var jobs: Jobs = booked_as_two()
  expect rename_interviewer(edit jobs, "Émile\u{200b}", "Émile") fails :would_double_book(_, _)
  rename_interviewer(edit jobs, "Émile", "ÉMILE")
  expect names(jobs) == ["ÉMILE", "Émile\u{200b}"]
  book_in_second(edit jobs, booking_of("Ada", "Jo", 630, ["SQL"]))
  rename_interviewer(edit jobs, "ÉMILE", "Milo")
  expect names(jobs) == ["Milo", "Milo"]
}

test "lookalikes who were saved in one job can change their capitals, but not take a third spelling" {
  var jobs: Jobs = two_jobs("Ann  Lee")
  change_job(edit jobs, second, job => job.panel.push(judge("Ann Lee", [])))
  expect rename_interviewer(
    edit jobs,
    "Ann  Lee",
    each("Ann Lee", "Ann   Lee"),
  ) fails :name_taken_in(_)
  rename_interviewer(edit jobs, "Ann  Lee", "ANN  LEE")
  expect names(jobs) == ["Émile", "ANN  LEE, Ann Lee"]
}
