import test_tabs { css, open_blank_tab, open_tab, wait }
import ../testing/booking_steps {
  book, booked, choices, felix_with_jonas, monday, times, tuesday, with_felix_booked,
}
import ../testing/candidate_steps { add_scorecard }
import ../testing/panel_steps { add_interviewer }
import ../testing/reading { on_card }
import ../testing/steps { click_all }

with test_tabs

test "ratings from a booking are its interviewer's, and end it even if they're on other skills" {
  set_time_limit(120s)
  tab = with_felix_booked()
  asked = tab.texts(css(".asked q"))
  tab.click("Enter ratings: {felix_with_jonas}")
  expect tab.is_disabled("Interviewer") and tab.texts(css(".entry q")) == asked
  click_all(tab, ["Other skills that came up", "Security: Well above", "Save scorecard"])
  expect booked(tab) == [] and tab.texts(css(".scorecard small")) == ["Security 4"]
  expect tab.has_text(css(".scorecard"), "Jonas Weber")
  expect tab.texts(css(".topic strong")) == ["System design", "Debugging", "Product sense"]
}

test "any other scorecard ends a booking only if it has its interviewer and one of its skills" {
  set_time_limit(120s)
  tab = open_tab("/")
  tab.click("Wen Zhao")
  book(tab, "Luis Ortega", monday, "08:40")
  add_scorecard(tab, "Maya Okafor", ["System design: Meets the bar"])
  add_scorecard(tab, "Luis Ortega", ["Communication: Meets the bar"])
  expect tab.texts(css(".asked strong")) == ["System design", "Security"]
  expect times(tab) == ["Monday 1 March 2027, 08:40 to 09:10"]
  add_scorecard(tab, "Luis Ortega", ["Security: Meets the bar"])
  expect booked(tab) == []
}

test "if another tab passes a booking on, ratings that were begun keep their author" {
  set_time_limit(120s)
  first = with_felix_booked()
  second = open_tab("/")
  click_all(second, ["Felix Brandt", "Enter ratings: {felix_with_jonas}", "Debugging: Well above"])
  first.click("Change: {felix_with_jonas}")
  first.type("Interviewer", "Maya Okafor")
  first.click("Save booking")
  expect second.has_text(css("[data-form] .alert"), "gone to someone else")
  expect second.is_enabled("Interviewer")
  second.click("Save scorecard")
  expect first.has_text(css(".scorecard"), "Jonas Weber")
  expect booked(first) == ["Maya Okafor with Felix Brandt"]
}

test "a scorecard is owed once the booking's end has come on the device's clock, without a reload" {
  set_time_limit(120s)
  (zone, start) = each(("UTC", "08:40"), ("Asia/Kolkata", "14:10"), ("America/New_York", "03:40"))
  tab = open_blank_tab()
  tab.set_time_zone(zone)
  tab.visit("/")
  tab.click("Wen Zhao")
  book(tab, "Luis Ortega", monday, start)
  tab.click("Close")
  wait(9m)
  expect on_card(tab, "Wen Zhao", ".flag") == ""
  wait(90s)
  expect on_card(tab, "Wen Zhao", ".flag") == "Luis Ortega owes a scorecard"
}

test "a booking outlasts a deleted skill and an interviewer who's away, and holds on to a new one" {
  set_time_limit(120s)
  tab = with_felix_booked()
  click_all(tab, ["Close", "Setup", "Delete Debugging", "Delete", "Away: Jonas Weber", "Board"])
  expect on_card(tab, "Felix Brandt", ".flag") == "Jonas Weber is away"
  tab.click("Felix Brandt")
  expect times(tab) == ["Tuesday 2 March 2027, 10:00 to 10:15"]
  expect tab.texts(css(".booking .flag")) == ["Jonas Weber is away"]
  tab.click("Change: {felix_with_jonas}")
  expect choices(tab) == ["Maya Okafor", "Jonas Weber (away)", "Luis Ortega"]

  click_all(tab, ["Cancel", "Close", "Setup"])
  add_interviewer(tab, "Kit")
  click_all(tab, ["Board", "Felix Brandt", "Change: {felix_with_jonas}"])
  tab.type("Interviewer", "Kit")
  tab.click("Save booking")
  expect booked(tab) == ["Kit with Felix Brandt"] and tab.count(css(".flag")) == 0
  click_all(tab, ["Close", "Setup", "Delete Kit"])
  expect tab.is_visible("They have bookings, so cancel those or give them to someone else first.")
  click_all(tab, ["Delete System design", "Delete", "Delete Kit"])
  expect tab.is_visible("Kit was removed.")
  click_all(tab, ["Board", "Felix Brandt"])
  expect booked(tab) == []
}

test "a move keeps bookings, dropping out cancels them, and only Undo brings them back" {
  set_time_limit(120s)
  both: List<Text> = [felix_with_jonas, "Priya Raman with Felix Brandt"]
  tab = with_felix_booked()
  book(tab, "Priya Raman", tuesday, "11:00")
  tab.click("Move to Interviews")
  expect booked(tab) == both
  click_all(tab, ["Drop out", "We took too long"])
  expect tab.is_visible("Felix Brandt has dropped out. 2 bookings were cancelled.")
  click_all(tab, ["Undo", "Felix Brandt"])
  expect booked(tab) == both

  click_all(tab, ["Drop out", "We took too long", "Noor Haddad"])
  book(tab, "Jonas Weber", tuesday, "10:00")
  expect booked(tab) == ["Jonas Weber with Noor Haddad"]
  click_all(tab, ["Close", "Drop-outs", "Felix Brandt", "Bring back"])
  expect booked(tab) == [] and tab.texts(css(".session h4"))[0] == "Maya Okafor"
}

test "someone with an offer can be booked, until they accept it" {
  set_time_limit(120s)
  tab = with_felix_booked()
  click_all(tab, ["Close", "Ingrid Solberg"])
  book(tab, "Luis Ortega", tuesday, "14:00")
  tab.click("Close")
  expect on_card(tab, "Ingrid Solberg", ".up-next")
    == "Luis Ortega, Tuesday 2 March 2027, 14:00 to 14:15"
  tab.click("Accepted: Ingrid Solberg")
  expect tab.is_visible("Ingrid Solberg accepted the offer. 1 booking was cancelled.")
  expect on_card(tab, "Ingrid Solberg", ".up-next") == "" and tab.count(css(".earliest")) == 1
}
