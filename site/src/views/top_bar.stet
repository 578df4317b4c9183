import icons { Icon }
import widgets/dialog
import widgets/menus { Menu, MenuItem, RadioItem }
import ../state/history
import ../state/saved_jobs
import ../state/shown
import ../state/workspace
import ./job_form { JobForm }

pub view TopBar() {
  <header class="top-bar">
    <span class="name"><Icon name={icons.square_kanban}/>"Hiring Stages"</span>
    <span class="motto wide-only">"Find out what nobody asked, before the offer."</span>
    <div class="tools">
      <JobsMenu/>
      <button
        class="ghost icon"
        aria-label="Undo the last change"
        data-tip="Undo"
        disabled={not history.can_undo}
        on.click={history.undo()}
      >
        <Icon name={icons.undo_2}/>
      </button>
      <button
        class="ghost icon"
        aria-label="Redo"
        data-tip="Redo"
        disabled={not history.can_redo}
        on.click={history.redo()}
      >
        <Icon name={icons.redo_2}/>
      </button>
    </div>
  </header>
}

view JobsMenu() {
  var is_adding = false

  action start_over() {
    skip if running

    detail = "The sample takes the place of every job that's here now."
    if await dialog.confirm("Start over?", detail, accept: "Start over", is_destructive: true) {
      workspace.start_over()
    }
  }

  <Menu>
    view label() {
      <Icon name={icons.briefcase}/>"Jobs"<Icon name={icons.chevron_down}/>
    }
    for job in saved_jobs.jobs key job.id {
      <RadioItem checked={job.id == shown.job?.id} on.click={shown.pick(job.id)}>
        {job.title}
      </RadioItem>
    }
    <hr/>
    <MenuItem on.click={@is_adding = true}>"New job"</MenuItem>
    <MenuItem on.click={start_over()}>"Start over with the sample"</MenuItem>
  </Menu>
  if @is_adding {
    <JobForm
      key="new"
      job={none}
      on.save={@is_adding = not workspace.add_job(value.0, value.1)}
      on.close={@is_adding = false}
    />
  }
}
