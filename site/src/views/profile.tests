import test_tabs { css, open_tab }
import ../content/library
import ../testing/candidate_steps { add_scorecard }
import ../testing/reading { column, openings }

with test_tabs

test "a profile has each opinion, and an average that leaves out the gaps" {
  tab = open_tab("/")
  tab.click("Amara Diallo")
  expect tab.is_visible("Averages 3.5 of 4 on 3 established skills. The rest aren't counted.")
  expect tab.texts(css("[data-skill='System design'] .opinion b")) == ["4", "2"]
  expect tab.texts(css("[data-skill=Debugging] .opinion span"))
    == ["Maya Okafor: Methodical.", "Jonas Weber: Fast and calm."]
  expect tab.texts(css(".scorecard small"))[0] == "Product sense 3, Communication 4"

  tab.click("Delete scorecard 2")
  expect tab.is_visible("Averages 3.3 of 4 on 4 established skills. The rest aren't counted.")
  tab.click("Close")
  tab.click("Felix Brandt")
  expect tab.is_visible("Nothing is established yet, so there's no average.")
}

test "what an offer rests on can be removed only after the offer is taken back" {
  tab = open_tab("/")
  tab.click("Ingrid Solberg")
  tab.click("Remove the exception for Security")
  expect tab.is_visible(
    "That would leave an offer with a required skill unrated, and no exception."
  )
  expect tab.count(css(".exception")) == 1

  tab.click("Dismiss")
  tab.click("Move to Interviews")
  tab.click("Remove the exception for Security")
  expect tab.count(css(".exception")) == 0
  tab.click("Close")
  expect column(tab, "offer") == [] and openings(tab) == "3 openings: 1 hired, 0 offered, 2 free"
}

test "a scorecard's note and question can be read by the keys, even after a later rating" {
  set_time_limit(120s)
  tab = open_tab("/")
  tab.click("Wen Zhao")
  add_scorecard(tab, "Jonas Weber", ["Debugging: Well above"])
  tab.press_in(css(".scorecard summary", showing: "Debugging 2"), "enter")
  expect tab.is_visible("Guessed, and didn't measure.")
  expect tab.is_visible("Asked: {library.questions_for("Debugging")[0]}")
}
