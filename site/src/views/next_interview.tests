import test_tabs { css, open_tab }
import ../testing/reading { column }
import ../testing/steps { click_all }

with test_tabs

test "following the plan takes a blocked candidate to an offer" {
  tab = open_tab("/")
  tab.click("Offer: Amara Diallo")
  tab.click("Plan an interview")
  expect tab.texts(css(".session h4")) == ["Luis Ortega", "Maya Okafor"]
  expect tab.texts(css(".session .aside")) == ["30 min", "15 min"]
  expect tab.texts(css(".topic strong")) == ["Security", "System design", "Mentoring"]
  expect tab.texts(css(".topic small")) == ["Needed for an offer", "A fresh opinion", "A bonus"]

  // She has already had the first two questions on system design.
  expect tab.texts(css(".topic q"))[1].starts_with("Two services disagree")

  tab.click("Enter ratings from Luis Ortega")
  tab.click("Security: Meets the bar")
  tab.click("System design: Meets the bar")
  tab.click("Save scorecard")
  expect tab.texts(css("[data-skill='System design'] .finding")) == ["3.0"]
  expect tab.texts(css(".topic strong")) == ["Mentoring"]
  tab.click("Move to Offer")
  tab.click("Close")
  expect column(tab, "offer") == ["Ingrid Solberg", "Amara Diallo"]
}

test "a swapped question is the one in the brief and on the scorecard" {
  question = "A new colleague keeps making the same mistake. How does your third talk go?"
  tab = open_tab("/")
  tab.click("Amara Diallo")
  tab.click("Another question on Mentoring")
  tab.click("Copy brief for Maya Okafor")
  expect tab.copied() == "Maya Okafor with Amara Diallo, 15 min\n- Mentoring: {question}"
  tab.click("Enter ratings from Maya Okafor")
  expect tab.texts(css(".entry q")) == [question]
  tab.click("Mentoring: Well above")
  tab.click("Save scorecard")
  expect tab.attribute(css("[data-skill=Mentoring] .opinion span"), "data-tip") == question
}

test "a short interview says what it leaves out, and a finished candidate needs none" {
  tab = open_tab("/")
  tab.click("Noor Haddad")
  tab.type("Time for the interview", "Up to 30 min")
  expect tab.texts(css(".topic strong")) == ["System design", "Debugging"]
  expect tab.is_visible("Left for another day: Product sense, Security and Mentoring.")
  tab.click("Close")
  tab.click("Tomás Rivera")
  expect tab.is_visible("Every skill is established. There's nothing left to ask.")
}

test "a swapped question isn't kept once the profile closes" {
  set_time_limit(120s)
  tab = open_tab("/")
  click_all(tab, ["Felix Brandt", "Another question on System design"])
  expect tab.texts(css(".topic q"))[0].starts_with("Sketch a system that you built")
  click_all(tab, ["Close", "Felix Brandt"])
  expect tab.texts(css(".topic q"))[0].starts_with("Design a booking service")
}
