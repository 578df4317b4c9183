import test_tabs { BrowserTab, css, open_tab, wait }
import ../testing/booking_steps {
  book, booked, enter_time, felix_with_jonas, monday, tuesday, with_felix_booked,
}
import ../testing/older_saves { saved_before_bookings }
import ../testing/panel_steps { add_interviewer }
import ../testing/reading { on_card }
import ../testing/steps { click_all, open_saved }

with test_tabs

const amara_with_luis = "Luis Ortega with Amara Diallo"
const amara_with_maya = "Maya Okafor with Amara Diallo"

fn owed(tab: BrowserTab) -> List<Text> { tab.texts(css("[aria-label='Scorecard owed'] h4")) }
fn waiting(tab: BrowserTab) -> List<Text> { tab.texts(css(".waiting button")) }

test "a scorecard that's owed comes first, and is entered from the Schedule, with no rating in sight" {
  set_time_limit(120s)
  tab = open_tab("/")
  tab.click("Amara Diallo")
  book(tab, "Maya Okafor", tuesday, "09:00")
  book(tab, "Luis Ortega", "2027-02-26", "16:00")
  expect tab.is_visible("All that's left is booked.")
  tab.click("Close")
  expect on_card(tab, "Amara Diallo", ".earliest")
    == "Luis Ortega, Friday 26 February 2027, 16:00 to 16:30"
  expect on_card(tab, "Amara Diallo", ".flag") == "Luis Ortega owes a scorecard"
  expect tab.attribute("Offer: Amara Diallo", "data-tip") == "See what's in the way"

  tab.click("Schedule")
  expect booked(tab) == [amara_with_luis, amara_with_maya] and owed(tab) == [amara_with_luis]
  expect tab.texts(css(".booking .muted")) == ["Security and System design", "Mentoring"]
  tab.type("Whose bookings", "Maya Okafor")
  expect booked(tab) == [amara_with_maya]
  tab.type("Whose bookings", "Everyone")
  tab.click("Enter ratings: {amara_with_luis}")
  expect tab.count(css(".finding, .scale, .opinion")) == 0
  click_all(tab, ["Security: Meets the bar", "Save scorecard"])
  expect booked(tab) == [amara_with_maya] and owed(tab) == []

  click_all(tab, ["Board", "Amara Diallo"])
  expect tab.texts(css(".session h4")) == ["Luis Ortega"]
  expect tab.texts(css(".topic strong")) == ["System design"]
  tab.click("Move to Offer")
  expect tab.has_text(css("[data-form] .alert"), "There's doubt about System design.")
  expect tab.is_enabled("Make the offer")
  click_all(tab, ["Not yet", "Delete scorecard 4"])
  expect booked(tab) == [amara_with_maya] and tab.count(css(".scorecard")) == 3
}

test "a booking moves under “Scorecard owed” within a minute of its end" {
  set_time_limit(120s)
  tab = open_tab("/")
  tab.click("Wen Zhao")
  book(tab, "Luis Ortega", monday, "08:40")
  click_all(tab, ["Close", "Schedule"])
  wait(9m)
  expect owed(tab) == [] and booked(tab) == ["Luis Ortega with Wen Zhao"]
  wait(90s)
  expect owed(tab) == ["Luis Ortega with Wen Zhao"] and booked(tab).size == 1
}

test "a booking can be copied, changed and cancelled from the Schedule" {
  set_time_limit(120s)
  tab = with_felix_booked()
  book(tab, "Priya Raman", tuesday, "11:00")
  click_all(tab, ["Close", "Schedule", "Change: {felix_with_jonas}"])
  tab.type("Date", "2027-03-04")
  click_all(tab, ["Save booking", "Copy brief: {felix_with_jonas}"])
  expect booked(tab) == ["Priya Raman with Felix Brandt", felix_with_jonas]
  expect (tab.copied() else "").contains("\nThursday 4 March 2027, 10:00 to 10:30\n")
  tab.click("Cancel booking: Priya Raman with Felix Brandt")
  expect booked(tab) == [felix_with_jonas]
}

test "each job's Schedule lists just its own bookings" {
  set_time_limit(120s)
  tab = with_felix_booked()
  click_all(tab, ["Close", "Jobs", "Support Team Lead", "Setup"])
  add_interviewer(tab, "JONAS WEBER")
  click_all(tab, ["Schedule", "Callum Reid"])
  book(tab, "JONAS WEBER", tuesday, "09:15")
  tab.click("Close")
  expect booked(tab) == ["JONAS WEBER with Callum Reid"] and waiting(tab) == ["Zoe Adler"]
  click_all(tab, ["Jobs", "Senior Product Engineer", "Schedule"])
  expect booked(tab) == [felix_with_jonas]
}

test "jobs that were saved before open with no bookings, and everyone who needs one is listed" {
  set_time_limit(120s)
  tab = open_saved(saved_before_bookings.replace("Wen Zhao", "Wen Li"))
  tab.click("Schedule")
  expect tab.is_visible("Nothing is booked. Open a candidate to book their proposed interview.")
  expect waiting(tab) == ["Noor Haddad", "Felix Brandt", "Amara Diallo", "Wen Li"]
  click_all(tab, ["Board", "Interviews: Noor Haddad", "Schedule"])
  expect waiting(tab) == ["Felix Brandt", "Amara Diallo", "Wen Li", "Noor Haddad"]
}

test "bookings fit a phone, even with a long name" {
  set_time_limit(120s)
  name = "Wolfeschlegelsteinhausenbergerdorff".repeat(2)
  tab = open_tab("/")
  tab.store(
    :local,
    "jobs",
    saved_before_bookings.replace("Jonas Weber", name).replace("Noor Haddad", "N{name}"),
  )
  tab.resize(360, 740)
  tab.click("Felix Brandt")
  book(tab, name, monday, "08:00")
  tab.click("Book Priya Raman")
  enter_time(tab, monday, "08:00")
  expect tab.is_visible(css("[data-form] .alert"))
  expect not tab.overflows_horizontally(css("[data-form]"))
  tab.click("Cancel")
  expect not tab.overflows_horizontally(css(".profile"))
  tab.click("Close")
  expect not tab.overflows_horizontally(css("[data-candidate='Felix Brandt']"))
  tab.click("Schedule")
  expect owed(tab).size == 1 and not tab.overflows_horizontally(css("html"))
}

test "the Schedule follows another tab that deletes a booked candidate, or the whole job" {
  set_time_limit(120s)
  (first, second) = (with_felix_booked(), open_tab("/"))
  second.click("Schedule")
  expect booked(second) == [felix_with_jonas]
  click_all(first, ["More", "Delete candidate", "Delete"])
  expect booked(second) == [] and waiting(second) == ["Noor Haddad", "Amara Diallo", "Wen Zhao"]
  first.click("Undo")
  expect booked(second) == [felix_with_jonas]
  click_all(first, ["Setup", "Delete job", "Delete"])
  expect second.texts(css("h1")) == ["Support Team Lead"] and booked(second) == []
}
