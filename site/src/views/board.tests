import test_tabs { css, open_tab }
import ./reading { column, on_card, openings }

with test_tabs

test "the board has everyone who's still in play, and counts the openings" {
  tab = open_tab("/")
  expect column(tab, "screening") == ["Noor Haddad", "Felix Brandt"]
  expect column(tab, "interviews") == ["Amara Diallo", "Tomás Rivera", "Wen Zhao"]
  expect column(tab, "offer") == ["Ingrid Solberg"] and column(tab, "hired") == ["Kofi Mensah"]
  expect tab.texts(css(".count")) == ["2", "3", "1", "1"]
  expect openings(tab) == "3 openings: 1 hired, 1 offered, 1 free"
  expect tab.is_visible("Room for 1 more offer")
}

test "a card shows what's established, disputed and untested" {
  tab = open_tab("/")
  expect on_card(tab, "Amara Diallo", ".finding") == "Disputed 3.5 3.0 4.0 Untested Untested"
  expect on_card(tab, "Amara Diallo", ".standing") == "1 required skill to test"
  expect on_card(tab, "Tomás Rivera", ".standing") == "Ready for an offer"
  expect on_card(tab, "Ingrid Solberg", ".excepted") == "Exception"

  design = "[data-candidate='Amara Diallo'] .skill-line:first-child"
  expect [1, 2, 3, 4].map(step => tab.count(css("{design} .step:nth-child({step}) i")))
    == [0, 1, 0, 1]
  expect tab.count(css("[data-candidate='Amara Diallo'] .scale")) == 4
}
