import icons { Icon }
import page
import text_search
import extra/sortable { Sortable }
import widgets/combobox { Combobox }
import widgets/dialog
import ../content/library
import ../rules/job { Job }
import ../rules/late_requirement { caught_out_by }
import ../rules/names { is_same_skill }
import ../rules/skill { Skill, SkillId }
import ../rules/words { read_words }
import ../state/settings
import ./field_draft { field_draft }
import ./form_dialog { FormDialog }
import ./late_requirement_form { LateRequirementForm }

pub view SkillSetup(job: Job) {
  // A skill that can't be required until an exception is written for the offers that are out.
  var late: SkillId? = none

  fn save(skill: Skill) {
    if caught_out_by(job, skill).is_empty() {
      settings.save_skill(skill)
    } else if settings.save_skill(Skill { ..skill, is_required: false }) {
      @late = skill.id
    }
  }

  <section class="paper" tabindex="-1">
    <hgroup>
      <h2>"Skills"</h2>
      <p>"A required skill must be rated before an offer. Drag the most important to the top."</p>
    </hgroup>
    <Sortable
      items={job.skills}
      id={it => it.id}
      name={it => it.name}
      label="Skills"
      by_handle_only={true}
      on.move={settings.reorder_skill(value.id, value.before)}
    >
      view row(skill) {
        <SkillRow job={job} skill={skill} on.toggle={save(Skill { ..skill, is_required: value })}/>
      }
    </Sortable>
    <SkillAdder job={job} on.add={save(value)}/>
  </section>
  if @late is some(id) and job.skill(id) is some(skill) {
    <LateRequirementForm
      key={id}
      job={job}
      skill={Skill { ..skill, is_required: true }}
      on.close={@late = none}
    />
  }
}

view SkillAdder(job: Job, on.add: Skill) {
  var typed = ""
  live suggestions = library.skill_names().filter(
    name => text_search.contains(name, @typed)
      and not job.skills.any(it => is_same_skill(it.name, name))
  )

  fn add(take text: Text) {
    name = read_words(text) else return
    skill = Skill {
      id: SkillId(page.uuid()),
      name,
      is_required: true,
      questions: library.questions_for(name),
    }

    @typed = ""
    on.add(skill)
  }

  <form class="adder" on.submit={add(@typed)}>
    <Combobox
      aria-label="New skill"
      placeholder="Pick a skill, or type your own"
      no_options=""
      text={@typed}
      options={@suggestions}
      on.input={@typed = value}
      on.pick={add(value)}
    >
      view row(name) { {name} }
    </Combobox>
    <button disabled={read_words(@typed) is none}>"Add skill"</button>
  </form>
}

view SkillRow(job: Job, skill: Skill, on.toggle: Bool) {
  var is_editing = false
  var is_asking = false
  live judges = job.panel.count(person => not person.is_away and person.skills.has(skill.id))
  live rated = job.candidates.count(it => it.is_rated_on(skill.id))

  // A task stops with its view. Otherwise, if another tab deleted this job, the question would
  // stay, and a yes would delete the skill from the job that's shown in its place.
  task ask_to_delete {
    run while @is_asking
    restart on skill.name, @rated

    var detail = "{@rated.with_noun("candidate has", "candidates have")} been rated on it."
    if @rated > 0 {
      detail += " Adding the skill again won't bring their ratings back."
    }

    if await dialog.confirm(
      "Delete {skill.name}?",
      detail,
      accept: "Delete",
      is_destructive: true,
    ) {
      settings.remove_skill(skill)
    }

    @is_asking = false
  }

  <div class="setup-row">
    <p>
      <strong class="skill-name">{skill.name}</strong>
      <small class.warning={@judges == 0}>
        "{skill.questions.size.with_noun("question", "questions")}, "
        if @judges == 0 {
          "nobody to ask"
        } else {
          {@judges.with_noun("interviewer", "interviewers")}
        }
      </small>
    </p>
    <label>
      <input
        type="checkbox"
        role="switch"
        aria-label="Required: {skill.name}"
        checked={skill.is_required}
        on.change={on.toggle(checked)}
      />
      "Required"
    </label>
    <button
      class="ghost icon small"
      aria-label="Edit {skill.name}"
      data-tip="Name and questions"
      on.click={@is_editing = true}
    >
      <Icon name={icons.pencil}/>
    </button>
    <button class="ghost icon small" aria-label="Delete {skill.name}" on.click={@is_asking = true}>
      <Icon name={icons.trash_2}/>
    </button>
  </div>
  if @is_editing {
    <SkillForm key={skill.id} skill={skill} on.close={@is_editing = false}/>
  }
}

view SkillForm(skill: Skill, on.close) {
  live name = field_draft(skill.name)
  live questions = field_draft(skill.questions.join("\n"))

  fn edited() -> Skill? {
    Skill {
      ..skill,
      name: try read_words(@name.value),
      questions: @questions.value.lines().filter_map(line => read_words(line)),
    }
  }

  <FormDialog title="Edit skill" has_entries={edited() != skill} on.close={on.close()}>
    <form on.submit={if edited() is some(changed) and settings.save_skill(changed) { on.close() }}>
      <label>"Name" <input value={@name.value} on.input={@name.set(value)}/></label>
      <label>
        "Questions, one on each line"
        <textarea value={@questions.value} on.input={@questions.set(value)}></textarea>
      </label>
      <footer>
        <button type="button" on.click={on.close()}>"Cancel"</button>
        <button class="primary" disabled={edited() is none}>"Save"</button>
      </footer>
    </form>
  </FormDialog>
}
