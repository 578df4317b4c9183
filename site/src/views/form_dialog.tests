// What every form on the page has to do.
import test_tabs { BrowserTab, open_tab }
import ../testing/candidate_steps { reason_field }
import ../testing/steps { click_all }

with test_tabs

// Any of the `fields` accepts a digit.
data Form { clicks: List<Text>, fields: List<Text> }

const edit_forms: List<Form> = [
  Form { clicks: ["Setup", "Edit title and openings"], fields: ["Title", "Openings"] },
  Form { clicks: ["Setup", "Edit Security"], fields: ["Name", "Questions, one on each line"] },
  Form { clicks: ["Wen Zhao", "More", "Edit details"], fields: ["Name", "Background"] },
]

fn open_form(form: Form, browser: Str = "tab") -> BrowserTab {
  tab = open_tab("/", browser: browser)
  click_all(tab, form.clicks)
  tab
}

test "two tabs that each edit one field save the same as one tab that edits both" {
  set_time_limit(120s)
  form = each(edit_forms)
  alone = open_form(form, browser: "alone")
  for field in form.fields { alone.type(field, "7") }
  alone.click("Save")

  tabs = [open_form(form), open_form(form)]
  for at, tab in tabs { tab.type(form.fields[at], "7") }
  for at in each([0, 1], [1, 0]) { tabs[at].click("Save") }
  expect tabs[0].stored(:local, "jobs") == alone.stored(:local, "jobs")
}

const rename_form = Form { clicks: ["Setup", "Rename Hana Sato"], fields: ["Name"] }

const blank_forms: List<Form> = [
  Form { clicks: ["Jobs", "New job"], fields: ["Title", "Openings"] },
  Form { clicks: ["Add a candidate"], fields: ["Name", "Background"] },
  Form { clicks: ["Amara Diallo", "Enter ratings from Luis Ortega"], fields: ["Note on Security"] },
  Form {
    clicks: ["Offer: Wen Zhao", "Write an exception for Security"],
    fields: [reason_field, "Signed by"],
  },
]

test "both Escape and a reload ask before they throw away what's typed in any field" {
  set_time_limit(120s)
  form = each(edit_forms + [rename_form] + blank_forms)
  tab = open_form(form)
  tab.type(each(form.fields), "7")
  tab.press("escape")
  tab.click("Keep editing")
  tab.reload()
  expect tab.browser_messages() == ["Leave site?"]
}

test "a form that's untouched or canceled doesn't hold up a reload" {
  set_time_limit(120s)
  form = each(edit_forms + [rename_form] + blank_forms)
  tab = open_form(form)
  if each(false, true) {
    tab.type(form.fields[0], "7")
    tab.click("Cancel")
  }

  tab.reload()
  expect tab.browser_messages() == []
}
