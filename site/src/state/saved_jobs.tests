import test_tabs { css, open_tab, wait }
import ../testing/booking_steps {
  book, booked, enter_time, felix_time, felix_with_jonas, refusal, tuesday,
}
import ../testing/candidate_steps { add_scorecard }
import ../testing/panel_steps { engineer, go_to_setup, panel, rename, support }
import ../testing/reading { column, on_card, openings, title }
import ../testing/steps { click_all, click_unheard }

with test_tabs

const not_saved = "Your changes couldn't be saved on this device."
const caught_up = "Another tab has changed things, so that wasn't done. This is the latest."
const dropped = "Another tab has saved a change, so this tab's unsaved changes were dropped."

test "in a tab that's behind, Undo and Redo can't erase a hire" {
  set_time_limit(120s)
  button = each("Undo", "Undo the last change", "Redo")
  tab = open_tab("/")
  tab.click("Interviews: Noor Haddad")
  if button == "Redo" { tab.click("Undo the last change") }
  click_unheard(tab, ["Accepted: Ingrid Solberg"])
  tab.click(button)
  expect openings(tab) == "3 openings: 2 hired, 0 offered, 1 free"
  expect tab.is_visible(caught_up)
  expect tab.is_disabled("Undo the last change") and tab.is_disabled("Redo")
}

test "a tab that's behind can't reopen an accepted offer" {
  set_time_limit(120s)
  tab = open_tab("/")
  click_unheard(tab, ["Offer: Tomás Rivera", "Accepted: Tomás Rivera"])
  tab.click("Offer: Tomás Rivera")
  expect column(tab, "hired") == ["Kofi Mensah", "Tomás Rivera"]
  expect tab.is_visible(caught_up)
  tab.click("Interviews: Noor Haddad")
  expect column(tab, "screening") == ["Felix Brandt"]
}

test "a tab that's behind can't delete the wrong scorecard" {
  set_time_limit(120s)
  tab = open_tab("/")
  tab.click("Wen Zhao")
  click_unheard(tab, ["Wen Zhao", "Delete scorecard 1"])
  tab.click("Delete scorecard 1")
  expect tab.texts(css(".scorecard small")) == ["Debugging 2"]
}

test "when storage is full, the page says so, goes on working, and saves it all later" {
  set_time_limit(120s)
  tab = open_tab("/")
  tab.click("Accepted: Ingrid Solberg")
  tab.set_storage_full(true)
  tab.click("Interviews: Noor Haddad")
  tab.click("Interviews: Felix Brandt")
  expect column(tab, "screening") == []
  tab.click("Undo the last change")
  expect tab.is_visible(not_saved)
  tab.set_storage_full(false)
  tab.click("Offer: Tomás Rivera")
  tab.reload()
  expect column(tab, "screening") == ["Felix Brandt"] and column(tab, "offer") == ["Tomás Rivera"]
}

test "a tab that's behind can't throw away a job with work in it that it hasn't seen" {
  set_time_limit(120s)
  steps: List<Text> =
    each(["Setup", "Delete job", "Delete"], ["Jobs", "Start over with the sample", "Start over"])
  tab = open_tab("/")
  click_unheard(tab, ["Accepted: Ingrid Solberg"])
  click_all(tab, steps)
  expect openings(tab) == "3 openings: 2 hired, 0 offered, 1 free"
  expect tab.is_visible(caught_up)
}

test "a new job that's refused in a tab that's behind stays in its form, to be saved again" {
  set_time_limit(120s)
  tab = open_tab("/")
  click_all(tab, ["Jobs", "New job"])
  tab.type("Title", "Buyer")
  click_unheard(tab, ["Accepted: Ingrid Solberg"])
  tab.click("Save")
  expect tab.is_visible(caught_up)
  tab.click("Save")
  expect tab.texts(css("h1")) == ["Buyer"]
}

test "the browser asks before a change that couldn't be saved is lost, and not once it's saved" {
  set_time_limit(120s)
  is_still_full = each(true, false)
  tab = open_tab("/")
  tab.set_storage_full(true)
  tab.click("Accepted: Ingrid Solberg")
  tab.set_storage_full(is_still_full)
  tab.click("Interviews: Noor Haddad")
  tab.reload()
  expect tab.browser_messages().has("Leave site?") == is_still_full
}

test "after a failed save, Undo can't erase another tab's hire" {
  set_time_limit(120s)
  (tab, other) = (open_tab("/"), open_tab("/"))
  tab.click("Interviews: Noor Haddad")
  tab.set_storage_full(true)
  tab.click("Felix Brandt")
  add_scorecard(tab, "Luis Ortega", ["Debugging: Well above"])
  tab.click("Close")
  expect tab.is_visible(not_saved)
  tab.set_storage_full(false)
  other.click("Accepted: Ingrid Solberg")
  if tab.is_enabled("Undo the last change") { tab.click("Undo the last change") }
  for it in [tab, other, open_tab("/")] {
    expect openings(it) == "3 openings: 2 hired, 0 offered, 1 free"
    expect column(it, "interviews").has("Noor Haddad")
    expect on_card(it, "Felix Brandt", ".finding") == List.filled(6, "Untested").join(" ")
  }

  wait(1m)  // They may be a while coming back to this tab.
  expect tab.is_visible(dropped)
  tab.click("Offer: Tomás Rivera")
  expect openings(other) == "3 openings: 2 hired, 1 offered, 0 free"
}

test "a tab whose unsaved changes were dropped has nothing to lose by leaving" {
  set_time_limit(120s)
  (tab, other) = (open_tab("/"), open_tab("/"))
  tab.set_storage_full(true)
  tab.click("Interviews: Noor Haddad")
  tab.set_storage_full(false)
  other.click("Accepted: Ingrid Solberg")
  expect tab.is_visible(dropped) and other.is_enabled("Undo the last change")
  tab.reload()
  expect tab.browser_messages() == []
}

test "unsaved changes are kept and saved if storage is emptied, or gets text that can't be read" {
  set_time_limit(120s)
  text: Text? = each(none, some("[oops"))
  tab = open_tab("/")
  tab.click("Accepted: Ingrid Solberg")
  tab.set_storage_full(true)
  tab.click("Interviews: Noor Haddad")
  tab.set_storage_full(false)
  tab.store(:local, "jobs", text, is_heard: each(true, false))
  tab.click("Interviews: Felix Brandt")
  expect tab.stored(:local, "jobs.unread") == text
  tab.reload()
  expect column(tab, "screening") == [] and column(tab, "hired").has("Ingrid Solberg")
}

test "a tab that's behind after a failed save refuses its next step, and says what was dropped" {
  set_time_limit(120s)
  tab = open_tab("/")
  tab.set_storage_full(true)
  tab.click("Interviews: Noor Haddad")
  tab.set_storage_full(false)
  click_unheard(tab, ["Accepted: Ingrid Solberg"])
  tab.click(each("Undo", "Interviews: Felix Brandt"))
  expect tab.is_visible(caught_up) and tab.is_visible(dropped)
  expect openings(tab) == "3 openings: 2 hired, 0 offered, 1 free"
  expect column(tab, "screening") == ["Noor Haddad", "Felix Brandt"]
}

test "a tab whose very first save fails keeps its changes, and saves them once there's room" {
  set_time_limit(120s)
  tab = open_tab("/")
  tab.set_storage_full(true)
  click_all(tab, ["Interviews: Noor Haddad", "Interviews: Felix Brandt", "Undo the last change"])
  tab.set_storage_full(false)
  tab.click("Offer: Tomás Rivera")
  tab.reload()
  expect column(tab, "screening") == ["Felix Brandt"]
  expect column(tab, "interviews").has("Noor Haddad") and column(tab, "offer").has("Tomás Rivera")
}

test "after catching up, a tab saves even the very jobs that it had saved, or had failed to" {
  set_time_limit(120s)
  (tab, other) = (open_tab("/"), open_tab("/"))
  for it in [tab, other] { it.click("Setup") }
  tab.click("Away: Maya Okafor")
  tab.set_storage_full(true)
  tab.click("Away: Hana Sato")
  tab.set_storage_full(false)
  other.click("Away: Luis Ortega")
  is_redone = each(false, true)
  if is_redone { other.click("Away: Hana Sato") }
  tab.click("Away: Luis Ortega")
  expect not other.is_checked("Away: Luis Ortega")
    and other.is_checked("Away: Hana Sato") == is_redone
}

test "a rename that couldn't be saved is undone in sight, and Redo saves it once there's room" {
  set_time_limit(120s)
  tab = open_tab("/")
  go_to_setup(tab, support)
  tab.set_storage_full(true)
  rename(tab, "Hana Sato", "Hana Eze")
  expect tab.is_visible("Hana Sato was renamed to Hana Eze in 2 jobs.")
  expect tab.is_visible(not_saved)
  tab.click("Undo the last change")
  expect title(tab) == support and panel(tab)[0] == "Hana Sato"
  tab.set_storage_full(false)
  tab.click("Redo")
  expect not tab.is_visible(not_saved)

  other = open_tab("/")
  for job in [engineer, support] {
    go_to_setup(other, job)
    expect panel(other).has("Hana Eze") and not panel(other).has("Hana Sato")
  }
}

test "a form that outlasts its tab's dropped changes is checked against the other tab's jobs" {
  set_time_limit(120s)
  (tab, other) = (open_tab("/"), open_tab("/"))
  tab.set_storage_full(true)
  click_all(tab, ["Interviews: Noor Haddad", "Noor Haddad", "Book Jonas Weber"])
  enter_time(tab, tuesday, "10:00")
  tab.set_storage_full(false)
  other.click("Felix Brandt")
  book(other, "Jonas Weber", tuesday, "10:00")
  expect tab.is_visible(dropped) and column(tab, "screening").has("Noor Haddad")
  expect refusal(tab) == "That overlaps {felix_with_jonas} for {engineer}, on {felix_time}."
  expect tab.is_disabled("Save booking")
  tab.type("Start time", "10:30")
  tab.click("Save booking")
  click_all(other, ["Close", "Schedule"])
  expect booked(other) == [felix_with_jonas, "Jonas Weber with Noor Haddad"]
}
