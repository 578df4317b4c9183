import test_tabs { BrowserTab, css, open_tab }
import ../testing/candidate_steps { add_scorecard }
import ../testing/reading { on_card }

with test_tabs

fn open_scorecard(name: Str) -> BrowserTab {
  tab = open_tab("/")
  tab.click(name)
  tab.click("Add a scorecard")
  tab
}

test "a scorecard rates only what was asked" {
  tab = open_scorecard("Felix Brandt")
  tab.type("Interviewer", "Luis Ortega")
  tab.click("Debugging: Well above")
  tab.type("Note on Debugging", "Superb.")
  tab.click("Security: Well below")
  tab.click("Security: Not asked")
  tab.click("Save scorecard")
  expect tab.texts(css(".opinion span")) == ["Luis Ortega: Superb."]
  expect tab.is_visible("Averages 4.0 of 4 on 1 established skill. The rest aren't counted.")
  tab.click("Close")
  expect on_card(tab, "Felix Brandt", ".finding")
    == "Untested 4.0 Untested Untested Untested Untested"
}

test "a half-filled scorecard says what it still needs" {
  tab = open_scorecard("Felix Brandt")
  expect tab.is_visible("Choose the interviewer.")
  tab.type("Interviewer", "Luis Ortega")
  expect tab.is_visible("Rate at least one skill.")
  tab.click("Debugging: Meets the bar")
  tab.click("Security: Meets the bar")
  tab.type("Note on Security", "Fine.")
  tab.click("Security: Not asked")
  expect tab.is_visible("Rate Security, or clear the note.") and tab.is_disabled("Save scorecard")

  tab.click("Cancel")
  tab.click("Add a scorecard")
  expect tab.is_checked("Debugging: Not asked")
}

test "two interviewers can fill in scorecards at the same time" {
  first = open_scorecard("Felix Brandt")
  second = open_scorecard("Felix Brandt")
  first.type("Interviewer", "Luis Ortega")
  second.type("Interviewer", "Maya Okafor")
  first.click("Debugging: Well above")
  second.click("Debugging: Below the bar")
  first.click("Save scorecard")
  second.click("Save scorecard")
  expect first.texts(css("[data-skill=Debugging] .finding")) == ["Disputed"]
}

test "the browser asks before a half-filled scorecard is lost to a reload" {
  tab = open_scorecard("Felix Brandt")
  tab.click("Debugging: Well above")
  tab.type("Note on Debugging", "Superb.")
  tab.reload()
  expect tab.browser_messages() == ["Leave site?"]
}

test "a rating counts even if Setup doesn't list that skill for its author" {
  set_time_limit(120s)
  tab = open_tab("/")
  tab.click("Amara Diallo")
  add_scorecard(tab, "Hana Sato", ["Security: Meets the bar", "System design: Meets the bar"])
  tab.click("Close")
  expect on_card(tab, "Amara Diallo", ".standing") == "Ready for an offer"
}
