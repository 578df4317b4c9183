import avatar { Avatar }
import icons { Icon }
import text_search
import widgets/combobox { MultiSelect, Option }
import ../rules/interviewer { Interviewer }
import ../rules/job { Job }
import ../rules/plan { scorecard_count }
import ../rules/skill { SkillId }
import ../rules/words { read_words }
import ../state/settings
import ../state/workspace
import ./field_draft { field_draft }
import ./form_dialog { FormDialog }

pub view PanelSetup(job: Job) {
  var typed = ""

  <section class="paper" tabindex="-1">
    <hgroup>
      <h2>"Interviewers"</h2>
      <p>
        "People are proposed only for the skills listed under them, and never while they're away."
      </p>
    </hgroup>
    for person in job.panel { <InterviewerRow job={job} person={person}/> }
    <form
      class="adder"
      on.submit={
        if read_words(@typed) is some(name) and settings.add_interviewer(name) { @typed = "" }
      }
    >
      <input aria-label="New interviewer" placeholder="Their name" value={edit @typed}/>
      <button disabled={read_words(@typed) is none}>"Add interviewer"</button>
    </form>
  </section>
}

view InterviewerRow(job: Job, person: Interviewer) {
  var search = ""
  var is_renaming = false
  live options = job.skills.map(skill => Option { value: Text(skill.id), label: skill.name })

  <div class="interviewer" data-interviewer={person.name}>
    <div class="setup-row">
      <Avatar class="face" name={person.name} aria-hidden="true"/>
      <p>
        <strong>{person.name}</strong>
        <small class="scorecard-count">
          {scorecard_count(job, person.id).with_noun("scorecard", "scorecards")}
        </small>
      </p>
      <label>
        <input
          type="checkbox"
          role="switch"
          aria-label="Away: {person.name}"
          checked={person.is_away}
          on.change={settings.save_interviewer(Interviewer { ..person, is_away: checked })}
        />
        "Away"
      </label>
      <button
        class="ghost icon small"
        aria-label="Rename {person.name}"
        data-tip="Rename"
        on.click={@is_renaming = true}
      >
        <Icon name={icons.pencil}/>
      </button>
      <button
        class="ghost icon small"
        aria-label="Delete {person.name}"
        on.click={settings.remove_interviewer(person)}
      >
        <Icon name={icons.trash_2}/>
      </button>
    </div>
    <MultiSelect
      aria-label="Skills that {person.name} can judge"
      chosen={@options.filter(option => person.skills.has(SkillId(option.value)))}
      options={@options.filter(option => text_search.contains(option.label, @search))}
      on.search={@search = value}
      on.change={settings.save_interviewer(Interviewer {
        ..person,
        skills: value.map(option => SkillId(option.value)),
      })}
    />
  </div>
  if @is_renaming {
    <RenameForm key={person.id} person={person} on.close={@is_renaming = false}/>
  }
}

view RenameForm(person: Interviewer, on.close) {
  live typed = field_draft(person.name)
  live entered = read_words(@typed.value)
  live objection: Text? = if @entered is some(name) {
    workspace.objection_to_rename(person.name, name)
  } else {
    none
  }

  fn save() {
    name = @entered else return
    if workspace.rename_interviewer(person.name, name) { on.close() }
  }

  <FormDialog title="Rename {person.name}" has_entries={@typed.is_changed} on.close={on.close()}>
    <p class="muted">"Their name changes in every job that lists them."</p>
    <form on.submit={save()}>
      <label>
        "Name"
        <input autofocus autocomplete="off" value={@typed.value} on.input={@typed.set(value)}/>
      </label>
      if @objection is some(why) { <p class="alert danger" role="alert">{why}</p> }
      <footer>
        <button type="button" on.click={on.close()}>"Cancel"</button>
        <button class="primary" disabled={@entered is none or @objection is not none}>
          "Save"
        </button>
      </footer>
    </form>
  </FormDialog>
}
