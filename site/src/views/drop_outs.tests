import test_tabs { BrowserTab, css, open_tab }
import ../testing/older_saves { saved_before_remembered_offers }
import ../testing/reading { column, openings, reached }
import ../testing/steps { click_all, open_saved }

with test_tabs

// A stage's rate, and then its tally.
fn figures(tab: BrowserTab, stage: Str) -> Text {
  tab.texts(css("[data-losses={stage}] .rate, [data-losses={stage}] .tally")).join(": ")
}

const sample_interviews = "57% drop out: 4 dropped out, 3 moved on, 3 still there"

test "each stage's losses are counted, explained and drawn" {
  tab = open_tab("/")
  tab.click("Drop-outs")
  expect tab.is_visible("Candidates are likeliest to drop out at Interviews")
  expect tab.texts(css(".river strong")) == ["14", "10", "3", "1"]
  expect tab.texts(css(".rate")) == ["17% drop out", "57% drop out", "50% drop out"]
  expect tab.texts(css(".tally"))[0] == "2 dropped out, 10 moved on, 2 still there"
  expect tab.texts(css(".tally"))[1] == "4 dropped out, 3 moved on, 3 still there"
  expect tab.texts(css("[data-losses=interviews] b"))
    == ["2 × We took too long", "1 × Skills below the bar", "1 × Took another offer"]
  expect tab.texts(css("[data-losses=interviews] small")) == ["Withdrew", "We said no", "Withdrew"]
  expect tab.texts(css("[data-losses=offer] button")) == ["Dmitri Volkov"]

  // Each of the 14 people is 72 / 14 thick.
  expect tab.attribute(css("[data-flow=screening] .passed"), "height") == "51.4"
  expect tab.attribute(css("[data-flow=screening] .waiting"), "height") == "10.3"
  expect tab.attribute(css("[data-flow=interviews] .left"), "d")
    == "M0 30.9 C40 30.9 35 79.4 75 79.4 V100 C35 100 40 51.4 0 51.4 Z"
  expect tab.count(css(".moved-back")) == 0
}

test "someone who declined an offer in an older save comes back to Interviews, and is no loss" {
  set_time_limit(120s)
  tab = open_saved(saved_before_remembered_offers)
  expect tab.count(css(".alert")) == 0
  tab.click("Drop-outs")
  tab.click("Dmitri Volkov")
  expect tab.is_visible("Dropped out at Offer: Pay or terms")
  tab.click("Bring back")
  tab.click("Close")
  expect tab.texts(css(".rate")) == ["17% drop out", "57% drop out", "0% drop out"]
  expect figures(tab, "interviews") == sample_interviews
  expect figures(tab, "offer")
    == "0% drop out: 0 dropped out, 1 moved on, 1 still there, 1 moved back"
  tab.click("Board")
  expect column(tab, "interviews").has("Dmitri Volkov")

  click_all(tab, ["Dmitri Volkov", "Drop out", "Lost interest", "Drop-outs"])
  expect figures(tab, "offer") == "50% drop out: 1 dropped out, 1 moved on, 1 still there"
  expect tab.texts(css("[data-losses=offer] b")) == ["1 × Lost interest"]
}

test "someone who's moved back and then drops out is a loss at Offer" {
  set_time_limit(120s)
  tab = open_tab("/")
  click_all(tab, ["Ingrid Solberg", "Move to Interviews"])
  tab.reload()
  tab.click("Drop-outs")
  expect openings(tab) == "3 openings: 1 hired, 0 offered, 2 free"
  expect reached(tab) == ["14", "10", "3", "1"] and figures(tab, "interviews") == sample_interviews
  expect figures(tab, "offer")
    == "50% drop out: 1 dropped out, 1 moved on, 0 still there, 1 moved back"

  click_all(tab, ["Board", "Ingrid Solberg", "Drop out", "Pay or terms", "Drop-outs"])
  expect reached(tab) == ["14", "10", "3", "1"] and figures(tab, "interviews") == sample_interviews
  expect figures(tab, "offer") == "67% drop out: 2 dropped out, 1 moved on, 0 still there"
  expect tab.texts(css("[data-losses=offer] b")) == ["2 × Pay or terms"]
  expect tab.is_visible("Candidates are likeliest to drop out at Offer")
  tab.click("Ingrid Solberg")
  expect tab.is_visible("Dropped out at Offer: Pay or terms")
  expect tab.is_visible("Exception signed by Dana Whitfield")
}

test "Undo forgets an offer, moving back doesn't, and a second offer isn't counted again" {
  set_time_limit(120s)
  tab = open_tab("/")
  click_all(tab, ["Offer: Tomás Rivera", "Undo", "Drop-outs"])
  expect reached(tab) == ["14", "10", "3", "1"]

  click_all(tab, ["Board", "Tomás Rivera", "Move to Offer", "Move to Interviews", "Close"])
  tab.click("Drop-outs")
  expect reached(tab) == ["14", "10", "4", "1"]
  expect figures(tab, "interviews") == "50% drop out: 4 dropped out, 4 moved on, 2 still there"

  click_all(tab, ["Board", "Offer: Tomás Rivera", "Drop-outs"])
  expect reached(tab) == ["14", "10", "4", "1"]
  expect figures(tab, "offer") == "50% drop out: 1 dropped out, 1 moved on, 2 still there"
}

test "back in Screening, a hire has still reached Offer, and someone with no offer starts again" {
  set_time_limit(120s)
  tab = open_tab("/")
  for name in ["Wen Zhao", "Kofi Mensah"] { click_all(tab, [name, "Move to Screening", "Close"]) }

  if each(false, true) {
    click_all(tab, ["Kofi Mensah", "Drop out", "Lost interest", "Drop-outs"])
    click_all(tab, ["Kofi Mensah", "Bring back", "Close", "Board"])
    expect column(tab, "interviews").has("Kofi Mensah")
  }

  tab.click("Drop-outs")
  expect reached(tab) == ["14", "9", "3", "0"]
  expect figures(tab, "screening") == "18% drop out: 2 dropped out, 9 moved on, 3 still there"
  expect figures(tab, "offer")
    == "100% drop out: 1 dropped out, 0 moved on, 1 still there, 1 moved back"

  // His band lies between those of Ingrid, who's still there, and Dmitri, who left.
  expect tab.is_visible("Moved back") and tab.count(css("rect.moved-back")) == 1
  expect tab.attribute(css("[data-flow=offer] .moved-back"), "y") == "5.1"
  expect tab.attribute(css("[data-flow=offer] .moved-back"), "height") == "5.1"
  expect tab.attribute(css("[data-flow=offer] .left"), "d")
    == "M0 10.3 C40 10.3 35 94.9 75 94.9 V100 C35 100 40 15.4 0 15.4 Z"
}
