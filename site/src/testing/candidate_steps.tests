// Ways for the page tests to add to a candidate's record.
import test_tabs { BrowserTab }
import ./steps { click_all }

pub const reason_field = "Why go ahead without a rating?"

// Adds it to the profile that's open. Each of the `ratings` is a label, such as "SQL: Well above".
pub fn add_scorecard(tab: BrowserTab, interviewer: Str, ratings: List<Text>) {
  tab.click("Add a scorecard")
  click_all(tab, ratings)
  tab.type("Interviewer", interviewer)
  tab.click("Save scorecard")
}

// Fills in the exception's form that's open, and doesn't attach it.
pub fn write_exception(tab: BrowserTab, reason: Str, signed_by: Str) {
  tab.type(reason_field, reason)
  tab.type("Signed by", signed_by)
}

pub fn sign_exception(tab: BrowserTab, reason: Str, signed_by: Str) {
  write_exception(tab, reason, signed_by)
  tab.click("Attach exception")
}
