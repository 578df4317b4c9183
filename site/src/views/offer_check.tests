import test_tabs { BrowserTab, css, open_tab }
import ../testing/candidate_steps { add_scorecard, reason_field, sign_exception, write_exception }
import ../testing/reading { column, on_card, openings }
import ../testing/steps { click_all }

with test_tabs

fn alerts(tab: BrowserTab) -> List<Text> {
  tab.texts(css(".alert")).map(text => "{text.cut('.').0}")
}

test "an unrated skill stops an offer until a signed exception is attached" {
  set_time_limit(120s)
  tab = open_tab("/")
  tab.click("Offer: Amara Diallo")
  expect alerts(tab) == ["Nobody has rated Security", "There's doubt about System design"]
  expect tab.is_disabled("Make the offer")

  tab.click("Write an exception for Security")
  write_exception(tab, "   ", "Mo")
  expect tab.is_disabled("Attach exception")
  tab.type(reason_field, "She's certified.")
  tab.click("Attach exception")
  tab.click("Make the offer")
  expect column(tab, "offer") == ["Ingrid Solberg", "Amara Diallo"]
  expect on_card(tab, "Amara Diallo", ".excepted") == "Exception"

  tab.reload()
  tab.click("Amara Diallo")
  expect tab.has_text(css("[data-skill=Security] .exception p"), "She's certified.")
  expect tab.texts(css(".exception small")) == ["Exception signed by Mo"]
}

test "Escape asks before it throws away a half-written exception" {
  tab = open_tab("/")
  tab.click("Offer: Wen Zhao")
  expect alerts(tab)
    == ["Nobody has rated System design and Security", "There's doubt about Debugging"]
  tab.click("Write an exception for Security")
  tab.type(reason_field, "Because")
  tab.press("escape")
  tab.click("Keep editing")
  expect tab.value(reason_field) == "Because"
  tab.press("escape")
  tab.click("Discard")
  expect tab.is_visible("Write an exception for Security") and tab.is_disabled("Make the offer")
}

test "two tabs can't both give away the last opening" {
  set_time_limit(120s)
  first = open_tab("/")
  second = open_tab("/")
  first.click("Offer: Amara Diallo")
  first.click("Write an exception for Security")
  sign_exception(first, "She's certified.", "Mo")
  expect first.is_enabled("Make the offer")

  second.click("Offer: Tomás Rivera")
  expect first.is_disabled("Make the offer")
  expect alerts(first)[0]
    == "Every opening is held, by Ingrid Solberg, Kofi Mensah and Tomás Rivera"
  expect openings(second) == "3 openings: 1 hired, 2 offered, 0 free"
}

test "the check closes if another tab makes the offer, so it can't reopen an accepted one" {
  set_time_limit(120s)
  first = open_tab("/")
  second = open_tab("/")
  first.click("Offer: Amara Diallo")
  expect first.is_visible("Make the offer")
  click_all(second, [
    "Setup",
    "Required: Security",
    "Board",
    "Offer: Amara Diallo",
    "Make the offer",
  ])
  expect not first.is_visible("Make the offer")
}

test "a weak skill casts doubt on an offer only if it's required" {
  set_time_limit(120s)
  tab = open_tab("/")
  skill = each("Mentoring", "Debugging")
  tab.click("Tomás Rivera")
  add_scorecard(tab, "Maya Okafor", ["{skill}: Well below"])
  tab.click("Move to Offer")
  if skill == "Debugging" {
    expect alerts(tab) == ["There's doubt about Debugging"]
    tab.click("Make the offer")
  }

  tab.click("Close")
  expect column(tab, "offer") == ["Ingrid Solberg", "Tomás Rivera"]
}

test "an exception that's signed second doesn't replace the first, and stays in its form" {
  set_time_limit(120s)
  first = open_tab("/")
  second = open_tab("/")
  for (tab, name) in [(first, "Mo"), (second, "Kit")] {
    tab.click("Offer: Amara Diallo")
    tab.click("Write an exception for Security")
    write_exception(tab, "{name} vouches for her.", name)
  }

  first.click("Attach exception")
  second.click("Attach exception")
  expect first.texts(css(".exception small")) == ["Exception signed by Mo"]
  expect second.is_visible("Someone has already signed an exception for that skill.")
  expect second.value(reason_field) == "Kit vouches for her."
}

test "an exception that's made of invisible characters isn't a written one" {
  tab = open_tab("/")
  (reason, name) = each(("\u{200e}", "Mo"), ("She's certified.", "\u{3164}"))
  tab.click("Offer: Amara Diallo")
  tab.click("Write an exception for Security")
  write_exception(tab, reason, name)
  expect tab.is_disabled("Attach exception")
}

test "a card that goes through the offer check lands where it was dropped" {
  set_time_limit(120s)
  tab = open_tab("/")
  click_all(tab, ["Setup", "Required: Security", "Board"])
  tab.focus(css("[data-stage=interviews] .cards > li:first-child > button"))
  for key in ["space", "right", "space"] { tab.press(key) }
  tab.click("Make the offer")
  expect column(tab, "offer") == ["Amara Diallo", "Ingrid Solberg"]
}
