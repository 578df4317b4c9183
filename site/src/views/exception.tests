import test_tabs { css, open_tab }
import ../testing/candidate_steps { reason_field, write_exception }
import ../testing/older_saves { saved_before_remembered_offers }
import ../testing/reading { column }
import ../testing/steps { click_all, open_saved }

with test_tabs

test "wherever an exception is written, it needs ten letters and a name" {
  set_time_limit(120s)
  tab = open_tab("/")
  clicks: List<Text> = each(
    ["Offer: Amara Diallo", "Write an exception for Security"],
    ["Setup", "Required: Mentoring"],
  )
  click_all(tab, clicks)
  expect tab.has_text(css("dialog form"), "at least 10 letters, and the name at least one")
  before = tab.stored(:local, "jobs")
  tab.type("Signed by", "Dana")
  for too_short in [".", "1234567890", "Known to us"] {
    tab.type(reason_field, too_short)
    expect tab.is_disabled("Attach exception")
  }

  (reason, name) = each(("Known to all", "Dana"), ("她去年负责了我们的安全审计", "李"))
  write_exception(tab, reason, ".")
  tab.press("enter")
  expect tab.is_disabled("Attach exception") and tab.stored(:local, "jobs") == before
  tab.type("Signed by", name)
  tab.click("Attach exception")
  expect tab.stored(:local, "jobs") is some(saved) and saved.contains(reason)
}

test "an exception that's already saved stays valid, however short" {
  set_time_limit(120s)
  reason = "She ran our security audit in the spring, and we've read her report."
  tab = open_saved(
    saved_before_remembered_offers.replace(reason, ".").replace("Dana Whitfield", ".")
  )
  expect column(tab, "offer") == ["Ingrid Solberg"]
  tab.click("Accepted: Ingrid Solberg")
  tab.reload()
  expect column(tab, "hired").has("Ingrid Solberg")
  tab.click("Ingrid Solberg")
  expect tab.is_visible("Exception signed by .")
}
