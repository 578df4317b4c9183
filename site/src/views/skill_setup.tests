import test_tabs { css, open_tab }
import ../testing/candidate_steps { add_scorecard, sign_exception }
import ../testing/reading { on_card }
import ../testing/steps { click_all }

with test_tabs

test "a skill that's added after an offer is a bonus until an exception is written" {
  tab = open_tab("/")
  tab.click("Setup")
  tab.type("New skill", "Juggling")
  tab.click("Add skill")
  expect tab.has_text(
    css("dialog"),
    "an offer to Ingrid Solberg and Kofi Mensah with Juggling unrated",
  )
  tab.click("Cancel")
  expect not tab.is_checked("Required: Juggling")
  tab.click("Required: Juggling")
  tab.click("Cancel")
  expect not tab.is_checked("Required: Juggling")

  tab.click("Required: Juggling")
  sign_exception(tab, "It came up later.", "Mo")
  expect tab.is_checked("Required: Juggling") and tab.is_visible("0 questions, nobody to ask")
  tab.click("Board")
  expect on_card(tab, "Kofi Mensah", ".excepted") == "Exception"
  expect on_card(tab, "Tomás Rivera", ".standing") == "1 required skill to test"
  tab.click("Tomás Rivera")
  expect tab.is_visible("Averages 3.3 of 4 on 6 established skills. The rest aren't counted.")
  expect tab.has_text(css(".next .alert"), "Nobody is free to give a fresh opinion on Juggling.")
}

test "a skill isn't listed twice" {
  tab = open_tab("/")
  tab.click("Setup")
  tab.type("New skill", " security")
  tab.click("Add skill")
  expect tab.is_visible("That name is already on the list.") and tab.count(css(".skill-name")) == 6
}

test "a skill that's no longer required, or is deleted, holds nobody up" {
  set_time_limit(120s)
  tab = open_tab("/")
  tab.click("Setup")
  tab.click("Required: Security")
  tab.click("Board")
  expect on_card(tab, "Amara Diallo", ".standing") == "Covered, with a dispute"
  tab.click("Setup")
  tab.click("Delete System design")
  tab.click("Delete")
  tab.click("Board")
  expect on_card(tab, "Wen Zhao", ".standing") == "Covered, with a weak skill"
}

test "your own questions are the ones proposed" {
  tab = open_tab("/")
  tab.click("Setup")
  tab.click("Edit Security")
  tab.type("Questions, one on each line", "\nWhat's a nonce?\n")
  tab.click("Save")
  expect tab.is_visible("1 question, 2 interviewers")
  tab.click("Board")
  tab.click("Amara Diallo")
  expect tab.texts(css(".topic q"))[0] == "What's a nonce?"
}

test "the skill at the top is asked about first" {
  tab = open_tab("/")
  tab.click("Setup")
  tab.focus(css("ul[aria-label=Skills] > li:first-child > button"))
  for key in ["space", "down", "space"] { tab.press(key) }
  tab.click("Board")
  expect on_card(tab, "Felix Brandt", ".up-next") == "Next: Jonas Weber on Debugging"
}

test "a renamed skill is still required, and keeps its ratings and exceptions" {
  set_time_limit(120s)
  tab = open_tab("/")
  tab.click("Setup")
  tab.click("Edit Security")
  tab.type("Name", "Safety")
  tab.click("Save")
  expect tab.is_checked("Required: Safety")
  tab.click("Board")
  expect on_card(tab, "Tomás Rivera", ".standing") == "Ready for an offer"
  expect on_card(tab, "Ingrid Solberg", ".excepted") == "Exception"
}

test "renaming a skill keeps the questions that another tab saved while the form was open" {
  set_time_limit(120s)
  tab = open_tab("/")
  other = open_tab("/")
  for it in [tab, other] { click_all(it, ["Setup", "Edit Security"]) }
  other.type("Questions, one on each line", "What's a nonce?")
  other.click("Save")
  tab.type("Name", "Safety")
  tab.click("Save")
  other.click("Edit Safety")
  expect other.value("Questions, one on each line") == "What's a nonce?"
}

test "deleting a skill asks first, and Undo brings back its ratings" {
  set_time_limit(120s)
  tab = open_tab("/")
  click_all(tab, ["Setup", "Delete Debugging"])
  expect tab.is_visible("Delete Debugging?")
  expect tab.is_visible(
    "7 candidates have been rated on it. Adding the skill again won't bring their ratings back."
  )
  if each(true, false) { tab.press("escape") } else { tab.click("Cancel") }
  tab.reload()
  findings = "Untested 2.0 4.0 3.0 Untested Untested"
  expect on_card(tab, "Wen Zhao", ".finding") == findings

  click_all(tab, ["Setup", "Delete Debugging", "Delete", "Board"])
  expect not tab.has_text(css(".board"), "Debugging")
  tab.click("Undo")
  expect tab.has_text(css(".board"), "Debugging")
    and on_card(tab, "Wen Zhao", ".finding") == findings
}

test "the question warns about ratings only once there are some, even if another tab adds them" {
  set_time_limit(120s)
  tab = open_tab("/")
  click_all(tab, ["Jobs", "Support Team Lead", "Setup", "Delete Prioritization"])
  expect tab.is_visible("0 candidates have been rated on it.")
  other = open_tab("/")
  other.click("Zoe Adler")
  add_scorecard(other, "Priya Raman", ["Prioritization: Well above"])
  expect tab.is_visible(
    "1 candidate has been rated on it. Adding the skill again won't bring their ratings back."
  )
  tab.click("Delete")
  expect tab.texts(css(".skill-name")) == ["Customer empathy", "Mentoring"]
}

// Mentoring has the same id in both of the sample's jobs.
test "a yes can't delete the skill from another job, if another tab has deleted this one" {
  set_time_limit(120s)
  (tab, other) = (open_tab("/"), open_tab("/"))
  click_all(tab, ["Setup", "Delete Mentoring"])
  expect tab.is_visible("Delete Mentoring?")
  click_all(other, ["Setup", "Delete job", "Delete"])
  expect tab.texts(css("h1")) == ["Support Team Lead"] and tab.count(css("dialog")) == 0
}
