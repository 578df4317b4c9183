import test_tabs { css, open_tab, role }

with test_tabs

test "the table has each person's average, coverage and findings" {
  tab = open_tab("/")
  tab.click("Compare")
  expect tab.is_visible("You know least about Security")
  first_names = tab.texts(css("td .link")).map(name => "{name.cut(' ').0}")
  expect first_names == ["Kofi", "Ingrid", "Tomás", "Amara", "Wen", "Noor", "Felix"]
  expect tab.texts(css(".average")) == ["3.5", "3.5", "3.3", "3.5", "3.0", "4.0", "None yet"]
  expect tab.texts(css(".rated")) == [5, 4, 5, 4, 3, 1, 0].map(count => "{count} of 5")
  expect tab.texts(css(".tile"))[18..24]
    == ["Disputed", "3.5", "3.0", "4.0", "Untested", "Untested"]
}

test "someone who's untested isn't sorted as the lowest" {
  tab = open_tab("/")
  tab.click("Compare")
  tab.click(role(:button, "Average"))
  expect tab.texts(css(".average")) == ["3.0", "3.3", "3.5", "3.5", "3.5", "4.0", "None yet"]
  tab.click(role(:button, "Average"))
  expect tab.texts(css(".average")) == ["4.0", "3.5", "3.5", "3.5", "3.3", "3.0", "None yet"]
}
