import test_tabs { BrowserTab, css, open_tab }
import ../testing/booking_steps {
  book, booked, felix_time, refusal, times, tuesday, with_felix_booked,
}
import ../testing/candidate_steps { sign_exception }
import ../testing/panel_steps {
  add_interviewer, begin_rename, engineer, go_to_setup, panel, rename, scorecard_counts, support,
}
import ../testing/reading { on_card }
import ../testing/steps { click_all, do_unheard }

with test_tabs

fn at_setup() -> BrowserTab {
  tab = open_tab("/")
  tab.click("Setup")
  tab
}

fn is_form_open(tab: BrowserTab) -> Bool { tab.count(css("[data-form]")) > 0 }

fn expect_hana_in_both(tab: BrowserTab, name: Str) {
  go_to_setup(tab, support)
  expect panel(tab) == [name, "Priya Raman"]
  go_to_setup(tab, engineer)
  expect panel(tab) == ["Maya Okafor", "Jonas Weber", "Priya Raman", "Luis Ortega", name]
}

test "a rename reaches both of her jobs, is one step to undo, and outlasts a reload" {
  set_time_limit(120s)
  tab = at_setup()
  tab.click("Rename Hana Sato")
  expect tab.value("Name") == "Hana Sato" and tab.is_focused("Name")
  tab.type("Name", "  Hana Lindqvist ")
  tab.click("Save")
  expect tab.is_visible("Hana Sato was renamed to Hana Lindqvist in 2 jobs.")
  expect panel(tab)[4] == "Hana Lindqvist" and scorecard_counts(tab)[4] == "9 scorecards"
  click_all(tab, ["Board", "Noor Haddad"])
  expect tab.texts(css("[data-skill=Communication] .finding")) == ["4.0"]
  expect tab.has_text(css("[data-skill=Communication] .opinion"), "Hana Lindqvist:")
  expect tab.has_text(css(".scorecard summary"), "Hana Lindqvist")

  click_all(tab, ["Close", "Jobs", support])
  expect on_card(tab, "Callum Reid", ".up-next") == "Next: Hana Lindqvist on Customer empathy"
  tab.click("Setup")
  expect panel(tab)[0] == "Hana Lindqvist" and scorecard_counts(tab)[0] == "1 scorecard"

  tab.click("Undo the last change")
  expect tab.is_disabled("Undo the last change")
  expect_hana_in_both(tab, "Hana Sato")
  tab.click("Redo")
  tab.reload()
  expect_hana_in_both(tab, "Hana Lindqvist")
}

test "someone who's booked and away keeps their booking, its flag and their side of a dispute" {
  set_time_limit(120s)
  people = "Jonas Weber-Roth with Felix Brandt"
  tab = with_felix_booked()
  click_all(tab, ["Close", "Setup", "Away: Jonas Weber"])
  rename(tab, "Jonas Weber", "Jonas Weber-Roth")
  expect tab.is_visible("Jonas Weber was renamed to Jonas Weber-Roth in 1 job.")
  tab.click("Schedule")
  expect booked(tab) == [people] and times(tab) == [felix_time]
  expect tab.texts(css(".flag")) == ["Jonas Weber-Roth is away"]
  tab.click("Copy brief: {people}")
  expect tab.copied() is some(brief) and brief.starts_with("{people}, 30 min\n{felix_time}\n")

  tab.click("Board")
  expect on_card(tab, "Felix Brandt", ".earliest") == "Jonas Weber-Roth, {felix_time}"
  expect on_card(tab, "Felix Brandt", ".flag") == "Jonas Weber-Roth is away"
  expect on_card(tab, "Amara Diallo", ".finding").starts_with("Disputed ")
  tab.click("Offer: Amara Diallo")
  expect tab.is_disabled("Make the offer")
}

test "a name that's taken or blank can't be saved, and only a new spelling is a step to undo" {
  set_time_limit(120s)
  tab = open_tab("/")
  go_to_setup(tab, support)
  begin_rename(tab, "Hana Sato", "maya okafor")
  tab.press("enter")
  expect refusal(tab) == "Someone else in {engineer} already has that name."
  expect tab.value("Name") == "maya okafor" and tab.is_disabled("Save")
  tab.type("Name", "   ")
  tab.press("enter")
  expect tab.is_disabled("Save")
  tab.type("Name", "Hana Sato")
  tab.click("Save")
  expect not is_form_open(tab) and tab.count(css(".toast")) == 0
  expect tab.is_disabled("Undo the last change")
  expect_hana_in_both(tab, "Hana Sato")

  rename(tab, "Hana Sato", "HANA SATO")
  expect tab.is_visible("Hana Sato was renamed to HANA SATO in 2 jobs.")
  expect_hana_in_both(tab, "HANA SATO")
}

test "a rename finds them under other capitals, and frees the old name for someone new" {
  set_time_limit(120s)
  tab = open_tab("/")
  go_to_setup(tab, support)
  add_interviewer(tab, "LUIS ORTEGA")
  go_to_setup(tab, engineer)
  rename(tab, "Luis Ortega", "Luis Vega")
  add_interviewer(tab, "Luis Ortega")
  expect panel(tab)[3..] == ["Luis Vega", "Hana Sato", "Luis Ortega"]
  expect scorecard_counts(tab)[3..] == ["2 scorecards", "9 scorecards", "0 scorecards"]
  tab.click("Delete Luis Ortega")
  expect panel(tab)[3..] == ["Luis Vega", "Hana Sato"]
    and scorecard_counts(tab)[3] == "2 scorecards"
  go_to_setup(tab, support)
  expect panel(tab) == ["Hana Sato", "Priya Raman", "Luis Vega"]
}

test "saving the name as it is here is a rename if another job spells it differently" {
  set_time_limit(120s)
  tab = open_tab("/")
  go_to_setup(tab, support)
  add_interviewer(tab, "LUIS ORTEGA")
  go_to_setup(tab, engineer)
  click_all(tab, ["Rename Luis Ortega", "Save"])
  expect tab.is_visible("Luis Ortega was renamed to Luis Ortega in 2 jobs.")
  go_to_setup(tab, support)
  expect panel(tab)[2] == "Luis Ortega"
}

test "someone who has the new name in another job keeps their spelling, and is the same person" {
  set_time_limit(120s)
  tab = open_tab("/")
  go_to_setup(tab, support)
  add_interviewer(tab, "Jonas Webber")
  rename(tab, "Jonas Webber", "jonas weber")
  expect tab.is_visible("Jonas Webber was renamed to jonas weber in 1 job.")
  go_to_setup(tab, engineer)
  expect panel(tab)[1] == "Jonas Weber"

  (job, was) = each((engineer, "Jonas Weber"), (support, "jonas weber"))
  go_to_setup(tab, job)
  rename(tab, was, "Jonas Roth")
  expect tab.is_visible("{was} was renamed to Jonas Roth in 2 jobs.")
  go_to_setup(tab, support)
  expect panel(tab)[2] == "Jonas Roth"
  go_to_setup(tab, engineer)
  expect panel(tab)[1] == "Jonas Roth"
}

test "two people whose bookings overlap can't be made one, until a booking is out of the way" {
  set_time_limit(120s)
  tab = with_felix_booked()
  tab.click("Close")
  go_to_setup(tab, support)
  add_interviewer(tab, "Jonas Webber")
  click_all(tab, ["Board", "Callum Reid"])
  book(tab, "Jonas Webber", tuesday, "10:15")
  click_all(tab, ["Close", "Setup"])
  begin_rename(tab, "Jonas Webber", "jonas weber")
  tab.press("enter")
  expect refusal(tab)
    == "That name would make one person of two whose bookings overlap: "
      + "Jonas Weber with Felix Brandt for {engineer}, on {felix_time}, and "
      + "Jonas Webber with Callum Reid for {support}, on Tuesday 2 March 2027, 10:15 to 11:00. "
      + "Move or cancel one first."
  expect tab.value("Name") == "jonas weber" and panel(tab)[2] == "Jonas Webber"

  click_all(open_tab("/"), ["Schedule", "Cancel booking: Jonas Webber with Callum Reid"])
  tab.click("Save")
  expect panel(tab)[2] == "jonas weber"
}

test "an exception stays signed as it was written, and still allows the offer" {
  set_time_limit(120s)
  tab = open_tab("/")
  click_all(tab, ["Offer: Amara Diallo", "Write an exception for Security"])
  sign_exception(tab, "She's certified.", "Maya Okafor")
  tab.press("escape")
  tab.click("Setup")
  rename(tab, "Maya Okafor", "Maya Eze")
  click_all(tab, ["Board", "Amara Diallo"])
  expect tab.texts(css("[data-skill='System design'] .opinion b"))[0] == "4"
  expect tab.texts(css("[data-skill='System design'] .opinion span"))[0].starts_with("Maya Eze:")
  expect tab.texts(css(".exception small")) == ["Exception signed by Maya Okafor"]

  click_all(tab, ["Close", "Offer: Amara Diallo"])
  expect tab.has_text(css("[data-form]"), "There's doubt about System design")
  tab.click("Make the offer")
  expect tab.is_visible("Amara Diallo has an offer.")
}

test "undoing or redoing a rename stays on any job that it reached, and otherwise goes to one" {
  set_time_limit(120s)
  tab = open_tab("/")
  go_to_setup(tab, support)
  rename(tab, "Hana Sato", "Hana Lindqvist")
  tab.click("Undo")
  expect tab.texts(css("h1")) == [support] and panel(tab) == ["Hana Sato", "Priya Raman"]
  tab.click("Redo")
  expect tab.texts(css("h1")) == [support] and panel(tab) == ["Hana Lindqvist", "Priya Raman"]

  go_to_setup(tab, engineer)
  rename(tab, "Luis Ortega", "Luis Vega")
  go_to_setup(tab, support)
  tab.click("Undo the last change")
  expect tab.texts(css("h1")) == [engineer]
}

// The second tab has begun renaming Kit, and hasn't saved.
fn with_kit_half_renamed() -> (BrowserTab, BrowserTab) {
  first = at_setup()
  add_interviewer(first, "Kit")
  second = at_setup()
  begin_rename(second, "Kit", "Kit Doyle")
  (first, second)
}

test "if another tab renames them, the form stays, and the later save wins only the name" {
  set_time_limit(120s)
  (first, second) = with_kit_half_renamed()
  rename(first, "Kit", "Kit Lane")
  first.click("Away: Kit Lane")
  add_interviewer(first, "Kit")
  expect second.value("Name") == "Kit Doyle"
  second.click("Save")
  expect second.is_visible("Kit Lane was renamed to Kit Doyle in 1 job.")
  for tab in [first, second] {
    expect panel(tab)[5..] == ["Kit Doyle", "Kit"] and tab.is_checked("Away: Kit Doyle")
  }
}

test "the form closes if another tab removes them or their job, and Undo doesn't reopen it" {
  set_time_limit(120s)
  (first, second) = with_kit_half_renamed()
  if each(false, true) { second.press("escape") }
  expect is_form_open(second)
  click_all(first, each(["Delete Kit"], ["Delete job", "Delete"]))
  expect second.count(css("dialog")) == 0
  expect second.stored(:local, "jobs") is some(saved) and not saved.contains(`"Kit`)
  first.click("Undo")
  expect second.count(css("dialog")) == 0
}

test "the form closes with its job, even if they're in the job that's shown next" {
  set_time_limit(120s)
  (first, second) = (at_setup(), at_setup())
  begin_rename(second, "Hana Sato", "Hana Lindqvist")
  click_all(first, ["Delete job", "Delete"])
  expect second.texts(css("h1")) == [support] and not is_form_open(second)
}

test "a tab that's behind can't rename someone who's gone, or take a name that's been given out" {
  set_time_limit(120s)
  tab = at_setup()
  add_interviewer(tab, "Kit")
  begin_rename(tab, "Kit", "Kit Doyle")
  is_removed = each(false, true)
  saved = do_unheard(tab, other => {
    other.click("Setup")
    if is_removed { other.click("Delete Kit") } else { add_interviewer(other, "KIT DOYLE") }
  })

  tab.click("Save")
  expect tab.stored(:local, "jobs") == saved
  expect is_form_open(tab) == not is_removed
  if not is_removed {
    expect refusal(tab) == "Someone else in {engineer} already has that name."
  }
}

test "renaming works on a phone, with a long name and a refusal that quotes a long title" {
  set_time_limit(120s)
  long = "Wolfeschlegelsteinhausenbergerdorff".repeat(2)
  tab = open_tab("/")
  tab.resize(360, 740)
  click_all(tab, ["Setup", "Edit title and openings"])
  tab.type("Title", long)
  tab.click("Save")
  rename(tab, "Hana Sato", long)
  expect panel(tab)[4] == long and not tab.overflows_horizontally(css(".setup"))
  expect not tab.overflows_horizontally(css(".toast"))
  begin_rename(tab, long, "Maya Okafor")
  expect refusal(tab).contains(long) and not tab.overflows_horizontally(css("[data-form]"))
  tab.type("Name", "Hana Eze")
  tab.click("Save")
  expect panel(tab)[4] == "Hana Eze"
}
