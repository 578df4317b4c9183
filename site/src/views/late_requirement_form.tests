// Setup's exception form, while another tab changes who needs it.
import json
import test_tabs { BrowserTab, css, open_tab }
import ../rules/candidate { Candidate, CandidateId, Exception }
import ../rules/helpers { card, job_with, optional, person, required }
import ../rules/job { Job }
import ../rules/jobs { Jobs }
import ../rules/late_requirement { require_late }
import ../rules/pipeline
import ../rules/skill { SkillId }
import ../testing/candidate_steps { add_scorecard, reason_field, write_exception }
import ../testing/steps { as_saved, click_all, do_unheard, open_saved }

with test_tabs

const mine = "She mentored our interns."
const theirs = "Her references vouch for it."
const refusal = "Someone has already signed an exception for that skill."

fn begin_requiring_mentoring(tab: BrowserTab, reason: Str) {
  click_all(tab, ["Setup", "Required: Mentoring"])
  write_exception(tab, reason, "Dana")
}

fn is_saved(tab: BrowserTab, words: Str) -> Bool {
  tab.stored(:local, "jobs") is some(saved) and saved.contains(words)
}

type Way = drop_out | rate | take_back

fn end_the_need(tab: BrowserTab, name: Str, way: Way) {
  click_all(tab, ["Board", name])
  match way {
    :drop_out => click_all(tab, ["Drop out", "Pay or terms"])
    :rate => add_scorecard(tab, "Maya Okafor", ["Mentoring: Meets the bar"])
    :take_back => tab.click("Move to Interviews")
  }
}

test "the form closes when nobody needs it, and the skill stays a bonus" {
  set_time_limit(120s)
  (tab, other) = (open_tab("/"), open_tab("/"))
  begin_requiring_mentoring(tab, mine)
  expect tab.has_text(css("dialog"), "an offer to Ingrid Solberg with Mentoring unrated")
  end_the_need(other, "Ingrid Solberg", each(Way.all))
  expect tab.count(css("dialog")) == 0 and not tab.is_checked("Required: Mentoring")
}

test "an exception that's signed second is refused with a reason, and keeps its text" {
  set_time_limit(120s)
  (tab, other) = (open_tab("/"), open_tab("/"))
  begin_requiring_mentoring(tab, mine)
  begin_requiring_mentoring(other, theirs)
  other.click("Attach exception")
  tab.click("Attach exception")
  expect tab.is_visible(refusal) and tab.value(reason_field) == mine
  expect not tab.has_text(css("dialog"), "an offer to with")
  expect tab.has_text(css("dialog"), "Someone else has signed first, so their exception stays")
  expect is_saved(tab, theirs) and not is_saved(tab, mine)
  tab.click("Cancel")
  expect tab.is_checked("Required: Mentoring")
}

type Holder = ada | bo
type Event = ends_need(Holder, Way) | signs

// Ada and Bo have offers, and no rating of SQL. So has Cy, whose exception is an old one.
fn three_offers() -> Job {
  old_exception = Exception { reason: "From when it was required.", signed_by: "Mo" }
  var cy = person("cy")
  cy.exceptions[SkillId("SQL")] = old_exception
  holders = Holder.all.map(it => person(it.name)) + [cy]
  job_with([optional("SQL")], holders.map(it => Candidate { ..it, stage: :offer }), openings: 3)
}

fn apply(edit job: Job, event: Event) {
  match event {
    :ends_need(holder, way) => {
      id = CandidateId(holder.name)
      match way {
        :drop_out => pipeline.drop_out(edit job, id, :pay)
        :rate => pipeline.add_scorecard(edit job, id, card("Ivo", [("SQL", 3)]))
        :take_back => pipeline.move(edit job, id, :interviews)
      }
    }
    :signs => require_late(edit job, required("SQL"), Exception { reason: theirs, signed_by: "Mo" })
  }
}

test "whatever another tab does, what I sign is saved, or refused with a reason" (
  events: [Event?; 3],
) {
  set_time_limit(120s)
  var job = three_offers(), needing = List<Holder>(), is_signed = false
  needing.extend(Holder.all)
  tab = open_saved(as_saved(job))
  click_all(tab, ["Setup", "Required: SQL"])
  tab.paste(reason_field, mine)
  tab.paste("Signed by", "Dana")
  for drawn in events {
    event = drawn else continue
    match event {
      :signs if is_signed or needing.is_empty() => {
        expect apply(edit job, event) fails :already_excepted
        continue
      }
      :signs => is_signed = true
      :ends_need(holder, _) if not needing.has(holder) => continue
      :ends_need(holder, _) => needing.retain(it => it != holder)
    }

    apply(edit job, event)
    tab.store(:local, "jobs", as_saved(job))
  }

  if needing.is_empty() {
    expect tab.count(css("dialog")) == 0 and tab.is_checked("Required: SQL") == is_signed
  } else if is_signed {
    expect not tab.has_text(css("dialog"), "an offer to")
    tab.click("Attach exception")
    expect tab.is_visible(refusal) and tab.value(reason_field) == mine
    expect tab.stored(:local, "jobs") == as_saved(job)
  } else {
    names = needing.map(it => "{it.name}")
    expect tab.has_text(css("dialog"), "an offer to {names.join(" and ")} with SQL unrated")
    tab.click("Attach exception")
    saved = json.decode<Jobs>(tab.stored(:local, "jobs") else "")[0]
    excepted = saved.candidates.filter(it => it.exceptions.get(SkillId("SQL"))?.reason == mine)
    expect excepted.map(it => "{it.name}") == names and tab.is_checked("Required: SQL")
  }
}

test "a tab that's behind refuses the exception with a reason, and keeps it if another was signed" {
  set_time_limit(120s)
  tab = open_tab("/")
  begin_requiring_mentoring(tab, mine)
  is_signed = each(true, false)
  saved = do_unheard(tab, other => {
    if is_signed {
      begin_requiring_mentoring(other, theirs)
      other.click("Attach exception")
    } else {
      end_the_need(other, "Ingrid Solberg", :drop_out)
    }
  })

  tab.click("Attach exception")
  expect tab.is_visible("Another tab has changed things, so that wasn't done. This is the latest.")
  expect tab.stored(:local, "jobs") == saved
  expect if is_signed { tab.value(reason_field) == mine } else { tab.count(css("dialog")) == 0 }
}

test "the form follows its skill's new name, and leaves out a new offer that's rated on it" {
  set_time_limit(120s)
  (tab, other) = (open_tab("/"), open_tab("/"))
  begin_requiring_mentoring(tab, mine)
  click_all(other, ["Offer: Tomás Rivera", "Setup", "Edit Mentoring"])
  other.type("Name", "Coaching")
  other.click("Save")
  expect tab.has_text(css("dialog"), "an offer to Ingrid Solberg with Coaching unrated")
  expect tab.value(reason_field) == mine
  tab.click("Attach exception")
  expect tab.is_visible("Coaching is now required.") and tab.is_checked("Required: Coaching")
  saved = json.decode<Jobs>(tab.stored(:local, "jobs") else "")[0]
  excepted = saved.candidates.filter(it => it.exceptions.any((_, signed) => signed.reason == mine))
  expect excepted.map(it => "{it.name}") == ["Ingrid Solberg"]
}
