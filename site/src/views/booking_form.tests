import test_tabs { css, open_tab }
import ../content/library
import ../testing/booking_steps {
  book, booked, choices, enter_time, felix_time, felix_with_jonas, refusal, start_noor_with_jonas,
  times, tuesday, with_felix_booked,
}
import ../testing/panel_steps { add_interviewer }
import ../testing/reading { on_card }
import ../testing/steps { click_all, do_unheard }

with test_tabs

const felix_in_the_way =
  "That overlaps {felix_with_jonas} for Senior Product Engineer, on {felix_time}."

test "a booking keeps the questions that were showing, and is left out of the proposal" {
  set_time_limit(120s)
  (design, debugging) =
    (library.questions_for("System design")[0], library.questions_for("Debugging")[1])
  tab = open_tab("/")
  click_all(tab, ["Felix Brandt", "Another question on Debugging"])
  book(tab, "Jonas Weber", tuesday, "10:00")
  tab.reload()
  expect on_card(tab, "Felix Brandt", ".finding")
    == "Untested Untested Untested Untested Untested Untested"
  expect on_card(tab, "Felix Brandt", ".up-next") == "Jonas Weber, {felix_time}"
  expect on_card(tab, "Felix Brandt", ".standing") == "5 required skills to test"

  tab.click("Felix Brandt")
  expect booked(tab) == [felix_with_jonas] and times(tab) == [felix_time]
  expect tab.texts(css(".asked q")) == [design, debugging]
  tab.click("Copy brief: {felix_with_jonas}")
  expect tab.copied()
    == "{felix_with_jonas}, 30 min\n{felix_time}\n- System design: {design}\n- Debugging: {debugging}"
  expect tab.texts(css(".session h4")) == ["Priya Raman", "Luis Ortega"]
  expect tab.texts(css(".topic strong")) == ["Product sense", "Communication", "Security"]
  expect tab.is_visible("Left for another day: Mentoring.")
}

test "a booking makes its interviewer busier until it's cancelled, which Undo takes back" {
  set_time_limit(120s)
  tab = with_felix_booked()
  expect on_card(tab, "Noor Haddad", ".up-next") == "Next: Maya Okafor on System design"
  tab.click("Cancel booking: {felix_with_jonas}")
  expect booked(tab) == []
  for name in ["Noor Haddad", "Felix Brandt"] {
    expect on_card(tab, name, ".up-next") == "Next: Jonas Weber on System design"
  }

  tab.click("Undo")
  expect times(tab) == [felix_time]
}

test "an interviewer's clash is refused by name, and what was entered stays" {
  set_time_limit(120s)
  tab = with_felix_booked()
  tab.click("Close")
  start_noor_with_jonas(tab)
  expect choices(tab) == ["Maya Okafor", "Jonas Weber"]
  for time in ["09:31", "10:29"] {
    enter_time(tab, tuesday, time)
    tab.press("enter")
    expect refusal(tab) == felix_in_the_way and tab.is_disabled("Save booking")
    expect ["Date", "Start time", "Interviewer"].map(it => tab.value(it))
      == [tuesday, time, "Jonas Weber"]
  }

  tab.type("Start time", each("09:30", "10:30"))
  tab.click("Save booking")
  expect booked(tab) == ["Jonas Weber with Noor Haddad"]
}

test "a candidate's clash is refused, but a booking can move over itself, and past midnight" {
  set_time_limit(120s)
  tab = with_felix_booked()
  tab.click("Book Priya Raman")
  enter_time(tab, tuesday, "10:15")
  expect refusal(tab) == felix_in_the_way
  tab.click("Cancel")
  for (start, end) in [("10:15", "10:45"), ("23:45", "00:15")] {
    tab.click("Change: {felix_with_jonas}")
    tab.type("Start time", start)
    tab.click("Save booking")
    expect times(tab) == ["Tuesday 2 March 2027, {start} to {end}"]
  }

  tab.click("Close")
  start_noor_with_jonas(tab)
  enter_time(tab, "2027-03-03", "00:00")
  expect refusal(tab).contains(felix_with_jonas)
  tab.type("Start time", "00:15")
  tab.click("Save booking")
  expect times(tab) == ["Wednesday 3 March 2027, 00:15 to 00:45"]
}

test "an interviewer of the same name in another job is the same person" {
  set_time_limit(120s)
  tab = with_felix_booked()
  click_all(tab, ["Close", "Jobs", "Support Team Lead", "Setup"])
  add_interviewer(tab, "JONAS WEBER")
  click_all(tab, ["Board", "Callum Reid", "Book JONAS WEBER"])
  enter_time(tab, tuesday, "09:30")
  expect refusal(tab) == felix_in_the_way
  tab.type("Start time", "09:15")
  tab.click("Save booking")
  expect times(tab) == ["Tuesday 2 March 2027, 09:15 to 10:00"]
  expect tab.is_visible("All that's left is booked.")
}

test "a form that's open in a second tab can't double-book an interviewer" {
  set_time_limit(120s)
  (first, second) = (open_tab("/"), open_tab("/"))
  click_all(second, ["Schedule", "Noor Haddad", "Book Jonas Weber"])
  enter_time(second, tuesday, "10:00")
  expect second.is_enabled("Save booking")
  first.click("Felix Brandt")
  book(first, "Jonas Weber", tuesday, "10:00")
  expect second.texts(css(".waiting button")) == ["Noor Haddad", "Amara Diallo", "Wen Zhao"]
  expect refusal(second) == felix_in_the_way and second.is_disabled("Save booking")
}

test "nor can it book the same skills twice" {
  set_time_limit(120s)
  (first, second) = (open_tab("/"), open_tab("/"))
  click_all(second, ["Felix Brandt", "Book Jonas Weber"])
  enter_time(second, tuesday, "15:00")
  first.click("Felix Brandt")
  book(first, "Jonas Weber", tuesday, "10:00")
  expect refusal(second) == "They already have a booking for one of those skills."
  expect second.is_disabled("Save booking") and times(second) == [felix_time]
}

test "a tab that's behind catches up before it books, and then sees the clash" {
  set_time_limit(120s)
  tab = open_tab("/")
  click_all(tab, ["Noor Haddad", "Book Jonas Weber"])
  enter_time(tab, tuesday, "10:00")
  saved = do_unheard(tab, other => {
    other.click("Felix Brandt")
    book(other, "Jonas Weber", tuesday, "10:00")
  })

  tab.click("Save booking")
  expect refusal(tab) == felix_in_the_way and tab.stored(:local, "jobs") == saved
}

test "one tab can change a booking's time while another changes its interviewer" {
  set_time_limit(120s)
  tabs = [with_felix_booked(), open_tab("/")]
  tabs[1].click("Felix Brandt")
  for tab in tabs { tab.click("Change: {felix_with_jonas}") }
  tabs[0].type("Start time", "12:00")
  tabs[1].type("Interviewer", "Maya Okafor")
  for at in each([0, 1], [1, 0]) { tabs[at].click("Save booking") }
  expect booked(tabs[0]) == ["Maya Okafor with Felix Brandt"]
  expect times(tabs[0]) == ["Tuesday 2 March 2027, 12:00 to 12:30"]
}

test "a form closes if another tab cancels its booking, or drops its candidate" {
  set_time_limit(120s)
  is_new = each(false, true)
  (first, second) = (with_felix_booked(), open_tab("/"))
  click_all(second, [
    "Felix Brandt",
    if is_new { "Book Priya Raman" } else { "Change: {felix_with_jonas}" },
  ])
  expect second.count(css("[data-form]")) == 1
  if is_new {
    click_all(first, ["Drop out", "Lost interest"])
  } else {
    first.click("Cancel booking: {felix_with_jonas}")
  }

  expect second.count(css("[data-form]")) == 0 and booked(second) == []
}

test "a new booking follows a skill that another tab deletes, and an interviewer who goes away" {
  set_time_limit(120s)
  (first, second) = (open_tab("/"), open_tab("/"))
  click_all(second, ["Felix Brandt", "Book Jonas Weber"])
  enter_time(second, tuesday, "10:00")
  click_all(first, ["Setup", "Delete Debugging", "Delete", "Away: Jonas Weber"])
  expect choices(second) == ["Choose…", "Maya Okafor", "Luis Ortega"]
  expect second.is_disabled("Save booking")
  second.type("Interviewer", "Luis Ortega")
  second.click("Save booking")
  expect times(second) == ["Tuesday 2 March 2027, 10:00 to 10:15"]
}

test "Escape asks before it throws away a date" {
  set_time_limit(120s)
  tab = open_tab("/")
  click_all(tab, ["Felix Brandt", "Book Jonas Weber"])
  tab.type("Date", tuesday)
  tab.press("escape")
  tab.click("Keep editing")
  expect tab.value("Date") == tuesday and tab.is_disabled("Save booking")
}

test "saving a booking as it was isn't a step to undo" {
  set_time_limit(120s)
  tab = with_felix_booked()
  book(tab, "Priya Raman", tuesday, "11:00")
  click_all(tab, [
    "Change: {felix_with_jonas}",
    "Save booking",
    "Close",
    "Undo the last change",
    "Schedule",
  ])
  expect booked(tab) == [felix_with_jonas]
}
