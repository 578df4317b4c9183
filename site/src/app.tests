import test_tabs { css, open_tab }

with test_tabs

test "every section fits a phone" {
  tab = open_tab("/")
  tab.resize(360, 740)
  for section in ["Compare", "Drop-outs", "Setup", "Board"] {
    tab.click(section)
    expect not tab.overflows_horizontally(css("html"))
  }

  tab.click("Amara Diallo")
  expect not tab.overflows_horizontally(css("dialog"))
}
