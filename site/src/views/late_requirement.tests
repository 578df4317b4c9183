// Setup's exception form, while another tab changes who needs it.
import test_tabs { BrowserTab, css, open_tab }
import ./booking_steps { click_all }

with test_tabs

const why = "Why go ahead without a rating?"
const mine = "She mentored our interns."
const theirs = "Her references vouch for it."
const refusal = "Someone has already signed an exception for that skill."

fn write_exception(tab: BrowserTab, reason: Str) {
  click_all(tab, ["Setup", "Required: Mentoring"])
  tab.type(why, reason)
  tab.type("Signed by", "Dana")
}

fn is_saved(tab: BrowserTab, words: Str) -> Bool {
  tab.stored(:local, "jobs") is some(saved) and saved.contains(words)
}

type Way = drop_out | rate | take_back

fn end_the_need(tab: BrowserTab, name: Str, way: Way) {
  click_all(tab, ["Board", name])
  match way {
    :drop_out => click_all(tab, ["Drop out", "Pay or terms"])
    :rate => {
      click_all(tab, ["Add a scorecard", "Mentoring: Meets the bar"])
      tab.type("Interviewer", "Maya Okafor")
      tab.click("Save scorecard")
    }
    :take_back => tab.click("Move to Interviews")
  }
}

test "the form closes when nobody needs it, and the skill stays a bonus" {
  set_time_limit(120s)
  (tab, other) = (open_tab("/"), open_tab("/"))
  write_exception(tab, mine)
  expect tab.has_text(css("dialog"), "an offer to Ingrid Solberg with Mentoring unrated")
  end_the_need(other, "Ingrid Solberg", each(Way.all))
  expect tab.count(css("dialog")) == 0 and not tab.is_checked("Required: Mentoring")
}

test "an exception that's signed second is refused with a reason, and keeps its text" {
  set_time_limit(120s)
  (tab, other) = (open_tab("/"), open_tab("/"))
  write_exception(tab, mine)
  write_exception(other, theirs)
  other.click("Attach exception")
  tab.click("Attach exception")
  expect tab.is_visible(refusal) and tab.value(why) == mine
  expect not tab.has_text(css("dialog"), "an offer to with")
  expect is_saved(tab, theirs) and not is_saved(tab, mine)
  tab.click("Cancel")
  expect tab.is_checked("Required: Mentoring")
}
