import test_tabs { css, open_tab }
import ../testing/reading { column, on_card, openings, reached }
import ../testing/steps { click_all }

with test_tabs

test "a made-up candidate starts in screening, with nothing known" {
  tab = open_tab("/")
  tab.click("Add a candidate")
  tab.type("Name", "  ")
  expect tab.is_disabled("Save")
  tab.click("Make someone up")
  (name, background) = (tab.value("Name"), tab.value("Background"))
  tab.click("Save")
  expect column(tab, "screening") == ["Noor Haddad", "Felix Brandt", name]
  expect on_card(tab, name, ".standing") == "5 required skills to test"
  expect on_card(tab, name, "header p") == background
}

test "a renamed candidate keeps their stage and ratings" {
  tab = open_tab("/")
  tab.click("Kofi Mensah")
  tab.click("More")
  tab.click("Edit details")
  tab.type("Name", " Kofi Boateng ")
  tab.type("Background", "Now at a magazine")
  tab.click("Save")
  tab.click("Close")
  expect column(tab, "hired") == ["Kofi Boateng"]
  expect on_card(tab, "Kofi Boateng", ".finding") == "3.0 3.0 4.0 4.0 3.0 4.0"
  expect on_card(tab, "Kofi Boateng", "header p") == "Now at a magazine"
}

test "a declined offer frees its opening" {
  tab = open_tab("/")
  tab.click("Ingrid Solberg")
  tab.click("Drop out")
  tab.click("Pay or terms")
  expect column(tab, "offer") == [] and openings(tab) == "3 openings: 1 hired, 0 offered, 2 free"
}

test "a deletion can be undone, and the profile stays closed" {
  set_time_limit(120s)
  tab = open_tab("/")
  tab.click("Noor Haddad")
  expect tab.count(css("dialog")) == 1
  tab.click("More")
  tab.click("Delete candidate")
  expect tab.has_text(css("body"), "with its 1 scorecard.")
  tab.click("Delete")
  expect column(tab, "screening") == ["Felix Brandt"]
  tab.click("Undo")
  expect column(tab, "screening") == ["Noor Haddad", "Felix Brandt"]
    and tab.count(css("dialog")) == 0
}

test "deleting a candidate asks first, and takes them out of the Drop-outs counts" {
  set_time_limit(120s)
  tab = open_tab("/")
  click_all(tab, ["Drop-outs", "Dmitri Volkov", "More", "Delete candidate"])
  expect tab.is_visible("Delete Dmitri Volkov?")
  expect tab.is_visible(
    "Their record goes, with its 3 scorecards. They'll leave the Drop-outs counts too."
  )
  if each(true, false) { tab.press("escape") } else { tab.click("Cancel") }
  expect reached(tab) == ["14", "10", "3", "1"] and tab.stored(:local, "jobs") is none

  click_all(tab, ["More", "Delete candidate", "Delete"])
  expect reached(tab) == ["13", "9", "2", "1"]
  tab.click("Undo")
  expect reached(tab) == ["14", "10", "3", "1"]
  expect tab.texts(css(".rate")) == ["17% drop out", "57% drop out", "50% drop out"]
}

test "the question follows another tab's changes, and goes if that deletes its candidate" {
  set_time_limit(120s)
  (tab, other) = (open_tab("/"), open_tab("/"))
  click_all(tab, ["Wen Zhao", "More", "Delete candidate"])
  expect tab.is_visible("Delete Wen Zhao?")
  click_all(other, ["Wen Zhao", "Delete scorecard 1"])
  expect tab.has_text(css("body"), "with its 1 scorecard.")
  click_all(other, ["More", "Delete candidate", "Delete"])
  expect tab.count(css("dialog")) == 0
}
