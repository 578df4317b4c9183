import test_tabs { css, open_tab }
import ./reading { column }

with test_tabs

test "each stage's losses are counted, explained and drawn" {
  tab = open_tab("/")
  tab.click("Drop-outs")
  expect tab.is_visible("Candidates are likeliest to drop out at Interviews")
  expect tab.texts(css(".river strong")) == ["14", "10", "3", "1"]
  expect tab.texts(css(".rate")) == ["17% drop out", "57% drop out", "50% drop out"]
  expect tab.texts(css(".tally"))[0] == "2 dropped out, 10 moved on, 2 still there"
  expect tab.texts(css(".tally"))[1] == "4 dropped out, 3 moved on, 3 still there"
  expect tab.texts(css("[data-losses=interviews] b"))
    == ["2 × We took too long", "1 × Skills below the bar", "1 × Took another offer"]
  expect tab.texts(css("[data-losses=interviews] small")) == ["Withdrew", "We said no", "Withdrew"]
  expect tab.texts(css("[data-losses=offer] button")) == ["Dmitri Volkov"]

  // Each of the 14 people is 72 / 14 thick.
  expect tab.attribute(css("[data-flow=screening] .passed"), "height") == "51.4"
  expect tab.attribute(css("[data-flow=screening] .waiting"), "height") == "10.3"
  expect tab.attribute(css("[data-flow=interviews] .left"), "d")
    == "M0 30.9 C40 30.9 35 79.4 75 79.4 V100 C35 100 40 51.4 0 51.4 Z"
}

test "someone who declined an offer comes back to Interviews, and leaves the losses" {
  tab = open_tab("/")
  tab.click("Drop-outs")
  tab.click("Dmitri Volkov")
  expect tab.is_visible("Dropped out at Offer: Pay or terms")
  tab.click("Bring back")
  tab.click("Close")
  expect tab.texts(css(".rate")) == ["17% drop out", "67% drop out", "0% drop out"]
  tab.click("Board")
  expect column(tab, "interviews").has("Dmitri Volkov")
}

test "someone who's moved back and then drops out is a loss at Offer" {
  set_time_limit(120s)
  tab = open_tab("/")
  for target in ["Ingrid Solberg", "Move to Interviews", "Drop out", "Pay or terms", "Drop-outs"] {
    tab.click(target)
  }

  expect tab.texts(css(".river strong")) == ["14", "10", "3", "1"]
  expect tab.texts(css(".tally"))[1..]
    == ["4 dropped out, 3 moved on, 3 still there", "2 dropped out, 1 moved on, 0 still there"]
  tab.click("Ingrid Solberg")
  expect tab.is_visible("Dropped out at Offer: Pay or terms")
  expect tab.is_visible("Exception signed by Dana Whitfield")
}
