import test_tabs { css, open_tab }
import ./testing/booking_steps { book, tuesday }
import ./testing/reading { column, on_card, openings }
import ./testing/steps { click_all }

with test_tabs

test "README.md's example takes Amara Diallo from a locked offer to an offer" {
  set_time_limit(120s)
  tab = open_tab("/")
  expect on_card(tab, "Amara Diallo", ".standing") == "1 required skill to test"
  tab.click("Offer: Amara Diallo")
  expect tab.has_text(css("dialog"), "Nobody has rated Security.")
  expect tab.has_text(css("dialog"), "There's doubt about System design.")
  expect tab.is_disabled("Make the offer")
  tab.click("Plan an interview")
  expect tab.texts(css(".session h4")) == ["Luis Ortega", "Maya Okafor"]
  expect tab.texts(css(".topic strong")) == ["Security", "System design", "Mentoring"]
  book(tab, "Luis Ortega", tuesday, "10:00")
  tab.click("Enter ratings: Luis Ortega with Amara Diallo")
  click_all(tab, ["Security: Meets the bar", "System design: Meets the bar", "Save scorecard"])
  tab.click("Close")
  expect on_card(tab, "Amara Diallo", ".finding") == "3.0 3.5 3.0 4.0 3.0 Untested"
  expect on_card(tab, "Amara Diallo", ".standing") == "Ready for an offer"
  tab.click("Offer: Amara Diallo")
  expect column(tab, "offer") == ["Ingrid Solberg", "Amara Diallo"]
  expect openings(tab) == "3 openings: 1 hired, 2 offered, 0 free"
}

test "every section fits a phone" {
  tab = open_tab("/")
  tab.resize(360, 740)
  for section in ["Schedule", "Compare", "Drop-outs", "Setup", "Board"] {
    tab.click(section)
    expect not tab.overflows_horizontally(css("html"))
  }

  tab.click("Amara Diallo")
  expect not tab.overflows_horizontally(css("dialog"))
}

test "a double click doesn't reach whatever slides in under the pointer" {
  set_time_limit(120s)
  tab = open_tab("/")
  tab.double_click("Interviews: Noor Haddad")
  expect column(tab, "screening") == ["Felix Brandt"] and tab.count(css("dialog")) == 0
  tab.click("Setup")
  tab.double_click("Delete Debugging")
  expect tab.count(css(".skill-name")) == 6
  tab.click("Delete")
  expect tab.count(css(".skill-name")) == 5 and tab.count(css("dialog")) == 0
}

test "saved data that breaks a rule isn't loaded" {
  set_time_limit(120s)
  (sound, broken) = each(
    (`"openings":3`, `"openings":1`),
    (`"is_required":false`, `"is_required":true`),
    (`"signed_by":"Dana Whitfield"`, `"signed_by":" "`),
    (`"id":"Felix Brandt"`, `"id":"Wen Zhao"`),
    (`"score":2`, `"score":0`),
  )

  tab = open_tab("/")
  tab.click("Accepted: Ingrid Solberg")
  saved = tab.stored(:local, "jobs") else panic("the move was saved")
  tab.store(:local, "jobs", saved.replace(sound, broken))
  tab.reload()
  expect openings(tab) == "3 openings: 1 hired, 1 offered, 1 free"
  expect tab.is_visible(
    "What was saved in this browser couldn't be read, so it wasn't loaded. Its text has been kept."
  )
}

test "random use never makes the page panic" {
  set_time_limit(120s)
  tab = open_tab("/")
  tab.click(each("Board", "Setup", "Amara Diallo"))
  tab.run_random_steps(40)
}
