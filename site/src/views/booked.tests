import test_tabs { BrowserTab, css, open_tab }
import ./booking_steps {
  book, booked, click_all, felix_with_jonas, monday, times, with_felix_booked,
}

with test_tabs

fn add_scorecard(tab: BrowserTab, interviewer: Str, skill: Str) {
  tab.click("Add a scorecard")
  tab.type("Interviewer", interviewer)
  click_all(tab, ["{skill}: Meets the bar", "Save scorecard"])
}

test "ratings from a booking are its interviewer's, and end it even if they're on other skills" {
  set_time_limit(120s)
  tab = with_felix_booked()
  asked = tab.texts(css(".asked q"))
  tab.click("Enter ratings: {felix_with_jonas}")
  expect tab.is_disabled("Interviewer") and tab.texts(css(".entry q")) == asked
  click_all(tab, ["Other skills that came up", "Security: Well above", "Save scorecard"])
  expect booked(tab) == [] and tab.texts(css(".scorecard small")) == ["Security 4"]
  expect tab.has_text(css(".scorecard"), "Jonas Weber")
  expect tab.texts(css(".topic strong")) == ["System design", "Debugging", "Product sense"]
}

test "any other scorecard ends a booking only if it has its interviewer and one of its skills" {
  set_time_limit(120s)
  tab = open_tab("/")
  tab.click("Wen Zhao")
  book(tab, "Luis Ortega", monday, "08:40")
  add_scorecard(tab, "Maya Okafor", "System design")
  add_scorecard(tab, "Luis Ortega", "Communication")
  expect tab.texts(css(".asked strong")) == ["System design", "Security"]
  expect times(tab) == ["Monday 1 March 2027, 08:40 to 09:10"]
  add_scorecard(tab, "Luis Ortega", "Security")
  expect booked(tab) == []
}

test "if another tab passes a booking on, ratings that were begun keep their author" {
  set_time_limit(120s)
  first = with_felix_booked()
  second = open_tab("/")
  click_all(second, ["Felix Brandt", "Enter ratings: {felix_with_jonas}", "Debugging: Well above"])
  first.click("Change: {felix_with_jonas}")
  first.type("Interviewer", "Maya Okafor")
  first.click("Save booking")
  expect second.has_text(css("[data-form] .alert"), "gone to someone else")
  expect second.is_enabled("Interviewer")
  second.click("Save scorecard")
  expect first.has_text(css(".scorecard"), "Jonas Weber")
  expect booked(first) == ["Maya Okafor with Felix Brandt"]
}
