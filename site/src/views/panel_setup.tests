import test_tabs { BrowserTab, css, open_tab, role }
import ../testing/panel_steps { add_interviewer, scorecard_counts }

with test_tabs

fn proposed_for_amara(tab: BrowserTab) -> List<Text> {
  tab.click("Board")
  tab.click("Amara Diallo")
  tab.texts(css(".session h4"))
}

test "a new interviewer stands in for one who's away" {
  tab = open_tab("/")
  tab.click("Setup")
  tab.click("Away: Luis Ortega")
  expect proposed_for_amara(tab) == ["Jonas Weber", "Maya Okafor"]
  tab.click("Close")
  tab.click("Setup")
  add_interviewer(tab, "Kit Marlowe")
  expect proposed_for_amara(tab) == ["Kit Marlowe"]
}

test "someone who's given another skill is proposed for it" {
  tab = open_tab("/")
  tab.click("Setup")
  tab.type("Skills that Luis Ortega can judge", "ment")
  tab.click(role(:option, "Mentoring"))
  expect proposed_for_amara(tab) == ["Luis Ortega"]
}

test "only an interviewer who has written no scorecard can be deleted" {
  tab = open_tab("/")
  tab.click("Setup")
  add_interviewer(tab, "Kit Marlowe")
  tab.click("Delete Kit Marlowe")
  tab.click("Delete Maya Okafor")
  expect tab.is_visible("Their name is on scorecards, so mark them as away instead.")
  expect scorecard_counts(tab) == [5, 4, 5, 2, 9].map(count => "{count} scorecards")
}
