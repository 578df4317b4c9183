import icons { Icon }
import widgets/dialog
import ../rules/job { Job }
import ../state/settings
import ../state/workspace
import ./job_form { JobForm }
import ./panel_setup { PanelSetup }
import ./skill_setup { SkillSetup }

pub view JobSetup(job: Job) {
  <div class="setup">
    <div class="pile">
      <SkillSetup job={job}/>
      <Basics job={job}/>
    </div>
    <PanelSetup job={job}/>
  </div>
}

view Basics(job: Job) {
  var is_editing = false

  action delete() {
    skip if running

    detail = "Its candidates and their scorecards go with it."
    if await dialog.confirm("Delete {job.title}?", detail, accept: "Delete", is_destructive: true) {
      workspace.remove_job(job.id)
    }
  }

  <section class="paper">
    <hgroup>
      <h2>"The job"</h2>
      <p>
        "Open and accepted offers together can never exceed its {job.openings.with_noun("opening", "openings")}."
      </p>
    </hgroup>
    <div class="row">
      <button on.click={@is_editing = true}>
        <Icon name={icons.pencil}/>"Edit title and openings"
      </button>
      <button class="ghost" on.click={delete()}><Icon name={icons.trash_2}/>"Delete job"</button>
    </div>
  </section>
  if @is_editing {
    <JobForm
      key={job.id}
      job={job}
      on.save={@is_editing = not settings.edit_job(value.0, value.1)}
      on.close={@is_editing = false}
    />
  }
}
