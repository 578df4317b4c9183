import test_tabs { css, open_tab, wait }
import ../testing/reading { column, on_card, openings }

with test_tabs

test "the board has everyone who's still in play, and counts the openings" {
  tab = open_tab("/")
  expect column(tab, "screening") == ["Noor Haddad", "Felix Brandt"]
  expect column(tab, "interviews") == ["Amara Diallo", "Tomás Rivera", "Wen Zhao"]
  expect column(tab, "offer") == ["Ingrid Solberg"] and column(tab, "hired") == ["Kofi Mensah"]
  expect tab.texts(css(".count")) == ["2", "3", "1", "1"]
  expect openings(tab) == "3 openings: 1 hired, 1 offered, 1 free"
  expect tab.is_visible("Room for 1 more offer")
}

test "a card shows what's established, disputed and untested" {
  tab = open_tab("/")
  expect on_card(tab, "Amara Diallo", ".finding") == "Disputed 3.5 3.0 4.0 Untested Untested"
  expect on_card(tab, "Amara Diallo", ".standing") == "1 required skill to test"
  expect on_card(tab, "Amara Diallo", ".up-next") == "Next: Luis Ortega on Security"
  expect on_card(tab, "Tomás Rivera", ".standing") == "Ready for an offer"
  expect on_card(tab, "Ingrid Solberg", ".excepted") == "Exception"

  design = "[data-candidate='Amara Diallo'] .skill-line:first-child"
  expect [1, 2, 3, 4].map(step => tab.count(css("{design} .step:nth-child({step}) i")))
    == [0, 1, 0, 1]
  expect tab.count(css("[data-candidate='Amara Diallo'] .scale")) == 4
}

test "a card's button takes it through each stage, and the moves outlast a reload" {
  tab = open_tab("/")
  tab.click("Interviews: Noor Haddad")
  tab.click("Offer: Tomás Rivera")
  expect openings(tab) == "3 openings: 1 hired, 2 offered, 0 free"
  expect tab.attribute(css(".seats .accepted"), "style") == "flex-grow: 1;"
  expect tab.attribute(css(".seats .offered"), "style") == "flex-grow: 2;"
  tab.click("Accepted: Tomás Rivera")
  tab.reload()
  expect column(tab, "interviews") == ["Amara Diallo", "Wen Zhao", "Noor Haddad"]
  expect openings(tab) == "3 openings: 2 hired, 1 offered, 0 free"
  expect tab.is_visible("No opening is free")
}

test "a card can be dragged, but not past the rules" {
  set_time_limit(120s)
  tab = open_tab("/")
  tab.resize(1400, 1200)
  noor = css("[data-candidate='Noor Haddad'] ul")
  tab.drag(noor, css("[data-stage=interviews] .cards"))
  expect column(tab, "interviews").has("Noor Haddad")
  wait(1s)
  tab.drag(noor, css("[data-stage=hired] .cards"))
  expect tab.is_visible("Make an offer first. Only then can it be accepted.")
  wait(1s)
  tab.drag(noor, css("[data-stage=offer] .cards"))
  expect tab.is_disabled("Make the offer")
  tab.click("Not yet")
  expect column(tab, "offer") == ["Ingrid Solberg"] and column(tab, "hired") == ["Kofi Mensah"]
}

test "moves are undone and redone one at a time" {
  tab = open_tab("/")
  tab.click("Interviews: Noor Haddad")
  tab.click("Interviews: Felix Brandt")
  tab.click("Undo")
  expect column(tab, "screening") == ["Felix Brandt"]
  tab.press("ctrl+z")
  expect column(tab, "screening") == ["Noor Haddad", "Felix Brandt"]
  tab.click("Redo")
  expect column(tab, "screening") == ["Felix Brandt"]
}

test "Undo can't erase another tab's work" {
  first = open_tab("/")
  second = open_tab("/")
  first.click("Interviews: Noor Haddad")
  second.click("Interviews: Felix Brandt")
  expect column(first, "screening") == []
  expect first.is_disabled("Undo the last change") and not first.is_visible("Undo")
  expect second.is_visible("Undo")
}

test "the focus follows a card that its button moved" {
  tab = open_tab("/")
  tab.press_in("Interviews: Noor Haddad", "enter")
  expect tab.is_focused("Noor Haddad")
}

test "a drag that's canceled moves nothing and opens nothing" {
  tab = open_tab("/")
  tab.point_at(css("[data-candidate='Noor Haddad'] ul"), 20.0, 20.0)
  tab.pointer_down()
  tab.point_at(css("[data-stage=interviews]"), 100.0, 150.0)
  wait(100ms)
  tab.press("escape")
  tab.pointer_up()
  wait(1s)
  expect column(tab, "screening") == ["Noor Haddad", "Felix Brandt"]
  expect tab.count(css("dialog")) == 0 and tab.is_disabled("Undo the last change")
}

test "the keys put a column in order" {
  tab = open_tab("/")
  tab.focus(css("[data-stage=interviews] .cards > li:first-child > button"))
  for key in ["space", "down", "space"] { tab.press(key) }
  expect column(tab, "interviews") == ["Tomás Rivera", "Amara Diallo", "Wen Zhao"]
}

test "an offer shows a lock while a skill is unrated, or no opening is free" {
  tab = open_tab("/")
  locked = css(".candidate:has(footer [data-tip]) h3")
  expect tab.texts(locked) == ["Amara Diallo", "Wen Zhao"]
  tab.click("Setup")
  tab.click("Edit title and openings")
  tab.type("Openings", "2")
  tab.click("Save")
  tab.click("Board")
  expect tab.texts(locked) == ["Amara Diallo", "Tomás Rivera", "Wen Zhao"]
  expect on_card(tab, "Tomás Rivera", ".standing") == "Ready, but no opening is free"
}
