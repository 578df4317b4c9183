import test_tabs { BrowserTab, open_tab }
import ../testing/reading { column }
import ../testing/steps { click_all, open_saved }

with test_tabs

const notice =
  "What was saved in this browser couldn't be read, so it wasn't loaded. Its text has been kept."

const oops = "[oops é"

fn download(tab: BrowserTab, button: Str = "Download old text") -> List<u8> {
  earlier = tab.downloads().size
  tab.click(button)
  tab.downloads()[earlier].body
}

fn start_over(tab: BrowserTab) {
  click_all(tab, ["Jobs", "Start over with the sample", "Start over"])
}

test "unreadable text is offered back through changes, reloads and Start over" {
  set_time_limit(120s)
  tab = open_saved(oops)
  expect column(tab, "screening") == ["Noor Haddad", "Felix Brandt"]
  expect tab.is_visible(notice) and download(tab) == oops.bytes
  start_over(tab)
  expect tab.is_visible(notice) and download(tab) == oops.bytes
  tab.click("Interviews: Noor Haddad")
  expect tab.is_visible(notice) and download(tab) == oops.bytes
  tab.reload()
  expect tab.is_visible(notice) and download(tab) == oops.bytes
  start_over(tab)
  expect tab.is_visible(notice) and download(tab) == oops.bytes
}

test "the download is exact, even if the text is empty or has odd characters" {
  set_time_limit(120s)
  saved = each("", "null", "\u{feff} \"a\"\r\n\u{0}😀\n")
  tab = open_saved(saved)
  expect download(tab) == saved.bytes
  tab.click("Interviews: Noor Haddad")
  expect download(tab) == saved.bytes
}

test "text that goes bad under an open tab is offered, even if the tab saves before it hears" {
  set_time_limit(120s)
  is_heard = each(true, false)
  tab = open_tab("/")
  tab.store(:local, "jobs", oops, is_heard: is_heard)
  expect tab.is_visible(notice) == is_heard
  tab.click("Interviews: Noor Haddad")
  expect download(tab) == oops.bytes
}

test "if it happens twice, both texts are offered" {
  set_time_limit(120s)
  tab = open_saved(oops)
  tab.click("Interviews: Noor Haddad")
  tab.store(:local, "jobs", "[again")
  if each(false, true) { tab.click("Interviews: Felix Brandt") }
  expect download(tab, "Download old text 1") == oops.bytes
  expect download(tab, "Download old text 2") == "[again".bytes
}

test "once a change is saved in its place, the text can be discarded, after a yes" {
  set_time_limit(120s)
  tab = open_saved(oops)
  other = open_tab("/")
  expect not tab.is_visible("Discard old text")
  tab.click("Interviews: Noor Haddad")
  tab.reload()
  jobs = tab.stored(:local, "jobs")
  tab.click("Discard old text")
  tab.press("escape")
  expect download(tab) == oops.bytes and other.is_visible("Discard old text")

  click_all(tab, ["Discard old text", "Discard"])
  expect not tab.is_visible(notice) and not other.is_visible(notice)
  tab.reload()
  expect not tab.is_visible(notice) and column(tab, "interviews").has("Noor Haddad")
  expect tab.stored(:local, "jobs") == jobs
}

test "a change that storage wouldn't take leaves the text in place, with no way to discard it" {
  set_time_limit(120s)
  tab = open_saved(oops)
  tab.set_storage_full(true)
  tab.click("Interviews: Noor Haddad")
  expect download(tab) == oops.bytes and not tab.is_visible("Discard old text")
  tab.set_storage_full(false)
  tab.click("Offer: Tomás Rivera")
  expect download(tab) == oops.bytes and tab.is_visible("Discard old text")
}

test "a yes discards every text that it was asked about, and not one that was set aside since" {
  set_time_limit(120s)
  (tab, other) = (open_tab("/"), open_tab("/"))
  for saved in ["[one", "[two", "[three"] {
    if saved == "[three" { tab.click("Discard old text") }
    other.store(:local, "jobs", saved)
    other.reload()
    other.click("Interviews: Noor Haddad")
  }

  expect tab.is_visible("Discard all 2 old texts?")
  tab.click("Discard")
  expect download(tab) == "[three".bytes
}

test "if another tab sets the text aside after a failed save, only that text is offered" {
  set_time_limit(120s)
  tab = open_saved(oops)
  tab.set_storage_full(true)
  tab.click("Interviews: Noor Haddad")
  tab.set_storage_full(false)
  open_tab("/").click("Interviews: Felix Brandt")
  expect column(tab, "screening") == ["Noor Haddad"]
  expect download(tab) == oops.bytes and tab.is_visible("Discard old text")
  tab.click("Offer: Tomás Rivera")
  expect download(tab) == oops.bytes
}
