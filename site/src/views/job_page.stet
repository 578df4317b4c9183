import icons { Icon }
import widgets/tabs
import ../rules/job { Job }
import ./board { Board }
import ./candidate_forms { DetailsForm }
import ./compare { Compare }
import ./drop_outs { DropOuts }
import ./job_setup { JobSetup }
import ./layers { Layers }
import ./schedule { Schedule }

table Section | label: Str {
  board       | "Board"
  schedule    | "Schedule"
  compare     | "Compare"
  drop_outs   | "Drop-outs"
  setup       | "Setup"
}

pub view JobPage(job: Job) {
  var section = if job.skills.is_empty() { Section.setup } else { Section.board }
  var is_adding = false

  <main>
    <header>
      <h1>{job.title}</h1>
      <Openings job={job}/>
      <button class="primary" on.click={@is_adding = true}>
        <Icon name={icons.plus}/>"Add a candidate"
      </button>
    </header>
    <tabs.Tabs
      id="sections"
      aria-label="Sections"
      items={Section.all}
      selected={@section}
      on.select={@section = value}
    >
      view label(item) { {item.label} }
    </tabs.Tabs>
    <tabs.Panel id="sections" class="section">
      match @section {
        :board => <Board job={job}/>
        :schedule => <Schedule job={job}/>
        :compare => <Compare job={job}/>
        :drop_outs => <DropOuts job={job}/>
        :setup => <JobSetup job={job}/>
      }
    </tabs.Panel>
  </main>
  if @is_adding {
    <DetailsForm key="new" candidate={none} on.close={@is_adding = false}/>
  }
  <Layers job={job}/>
}

// A bar as long as the job's openings, which accepted and open offers fill.
view Openings(job: Job) {
  live accepted = job.column(:hired).size
  live open = job.column(:offer).size

  <div class="openings">
    <p>
      <strong>"{job.openings.with_noun("opening", "openings")}: "</strong>
      "{@accepted} hired, {@open} offered, {job.free_openings()} free"
    </p>
    <div class="seats" aria-hidden="true">
      if @accepted > 0 { <span class="accepted" style.flex-grow="{@accepted}"></span> }
      if @open > 0 { <span class="offered" style.flex-grow="{@open}"></span> }
      if job.free_openings() > 0 {
        <span class="free" style.flex-grow="{job.free_openings()}"></span>
      }
    </div>
  </div>
}
