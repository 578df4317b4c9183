import test_tabs { css, open_tab }
import ./testing/reading { column, openings }

with test_tabs

test "every section fits a phone" {
  tab = open_tab("/")
  tab.resize(360, 740)
  for section in ["Schedule", "Compare", "Drop-outs", "Setup", "Board"] {
    tab.click(section)
    expect not tab.overflows_horizontally(css("html"))
  }

  tab.click("Amara Diallo")
  expect not tab.overflows_horizontally(css("dialog"))
}

test "a double click doesn't reach whatever slides in under the pointer" {
  set_time_limit(120s)
  tab = open_tab("/")
  tab.double_click("Interviews: Noor Haddad")
  expect column(tab, "screening") == ["Felix Brandt"] and tab.count(css("dialog")) == 0
  tab.click("Setup")
  tab.double_click("Delete Debugging")
  expect tab.count(css(".skill-name")) == 6
  tab.click("Delete")
  expect tab.count(css(".skill-name")) == 5 and tab.count(css("dialog")) == 0
}

test "saved data that breaks a rule isn't loaded" {
  set_time_limit(120s)
  (sound, broken) = each(
    (`"openings":3`, `"openings":1`),
    (`"is_required":false`, `"is_required":true`),
    (`"signed_by":"Dana Whitfield"`, `"signed_by":" "`),
    (`"id":"Felix Brandt"`, `"id":"Wen Zhao"`),
    (`"score":2`, `"score":0`),
  )

  tab = open_tab("/")
  tab.click("Accepted: Ingrid Solberg")
  saved = tab.stored(:local, "jobs") else panic("the move was saved")
  tab.store(:local, "jobs", saved.replace(sound, broken))
  tab.reload()
  expect openings(tab) == "3 openings: 1 hired, 1 offered, 1 free"
  expect tab.is_visible(
    "What was saved in this browser couldn't be read, so it wasn't loaded. Its text has been kept."
  )
}

test "random use never makes the page panic" {
  set_time_limit(120s)
  tab = open_tab("/")
  tab.click(each("Board", "Setup", "Amara Diallo"))
  tab.run_random_steps(40)
}
