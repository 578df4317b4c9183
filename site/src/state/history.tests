import test_tabs { open_tab }
import ../testing/booking_steps { book, tuesday }
import ../testing/panel_steps { engineer, support }
import ../testing/reading { column, on_card, title }
import ../testing/steps { click_all }

with test_tabs

test "Undo goes back 100 changes, and no further" {
  set_time_limit(120s)
  tab = open_tab("/")
  click_all(tab, ["Jobs", "Support Team Lead", "Setup"])
  tab.focus("Away: Hana Sato")
  for _ in 0..101 { tab.press("space") }
  for _ in 0..99 { tab.press("ctrl+z") }
  expect tab.is_enabled("Undo the last change")
  tab.press("ctrl+z")
  expect tab.is_disabled("Undo the last change") and tab.is_checked("Away: Hana Sato")
}

test "the keys undo and redo, but not behind a dialog, and a refusal isn't a step" {
  set_time_limit(120s)
  tab = open_tab("/")
  click_all(tab, ["Noor Haddad", "Move to Interviews", "Move to Hired"])
  tab.press("ctrl+z")
  tab.click("Close")
  expect column(tab, "screening") == ["Felix Brandt"]
  tab.press("ctrl+z")
  expect column(tab, "screening") == ["Noor Haddad", "Felix Brandt"]
  tab.press("ctrl+shift+z")
  expect column(tab, "screening") == ["Felix Brandt"]
}

test "Away is by job, and each Undo or Redo goes to the job that it changes" {
  set_time_limit(120s)
  tab = open_tab("/")
  click_all(tab, ["Setup", "Away: Hana Sato", "Jobs", support, "Board", "Callum Reid"])
  book(tab, "Hana Sato", tuesday, "10:00")
  tab.click("Close")
  expect on_card(tab, "Callum Reid", ".up-next")
    == "Hana Sato, Tuesday 2 March 2027, 10:00 to 10:30"
  expect on_card(tab, "Callum Reid", ".flag") == ""
  for (button, job) in [
    ("Undo the last change", support),
    ("Undo the last change", engineer),
    ("Redo", engineer),
    ("Redo", support),
  ] {
    tab.click(button)
    expect title(tab) == job
  }
}

test "undoing Start over goes to the first job that it changed, even from another that it did" {
  set_time_limit(120s)
  tab = open_tab("/")
  click_all(tab, ["Interviews: Noor Haddad", "Jobs", support, "Interviews: Callum Reid"])
  click_all(tab, ["Jobs", "Start over with the sample", "Start over"])
  expect title(tab) == support
  tab.click("Undo the last change")
  expect title(tab) == engineer
}
