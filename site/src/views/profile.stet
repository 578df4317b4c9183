// The drawer that has everything about one candidate.
import avatar { Avatar }
import icons { Icon }
import widgets/dialog
import widgets/menus { Menu, MenuItem }
import ../rules/candidate { Candidate, Stage }
import ../rules/job { Job }
import ../state/moves
import ../state/overlays { Agenda }
import ../state/records
import ./booked { CandidateBookings }
import ./findings { Findings, Scorecards }
import ./next_interview { NextInterview }

pub view Profile(job: Job, candidate: Candidate) {
  <dialog.Sheet
    class="profile"
    side={:right}
    aria-label={candidate.name}
    on.close={overlays.close_profile()}
  >
    <header>
      <Avatar class="portrait" name={candidate.name} aria-hidden="true"/>
      <hgroup>
        <h2>{candidate.name}</h2>
        <p>{candidate.background}</p>
      </hgroup>
      <button class="ghost icon" autofocus aria-label="Close" on.click={overlays.close_profile()}>
        <Icon name={icons.x}/>
      </button>
    </header>
    <Toolbar job={job} candidate={candidate}/>
    <div class="halves">
      if candidate.can_be_interviewed() {
        <div class="half" tabindex="-1">
          <CandidateBookings job={job} candidate={candidate}/>
          <NextInterview job={job} candidate={candidate}/>
        </div>
      }
      <div class="half">
        <Findings job={job} candidate={candidate}/>
        <Scorecards job={job} candidate={candidate}/>
      </div>
    </div>
  </dialog.Sheet>
}

view Toolbar(job: Job, candidate: Candidate) {
  var is_asking = false

  // A task stops with its view, so the question goes if another tab deletes the candidate.
  task ask_to_delete {
    run while @is_asking
    restart on candidate.name, candidate.scorecards.size

    scorecards = candidate.scorecards.size.with_noun("scorecard", "scorecards")
    detail = "Their record goes, with its {scorecards}. They'll leave the Drop-outs counts too."
    if await dialog.confirm(
      "Delete {candidate.name}?",
      detail,
      accept: "Delete",
      is_destructive: true,
    ) {
      records.delete(candidate)
    }

    @is_asking = false
  }

  <div class="toolbar">
    if candidate.exit is some(exit) {
      <strong>"Dropped out at {candidate.reached().label}: {exit.label}"</strong>
      <button on.click={records.bring_back(candidate)}>
        <Icon name={icons.log_in}/>"Bring back"
      </button>
    } else {
      <StagePicker job={job} candidate={candidate}/>
      <button on.click={overlays.open_form(candidate.id, :scorecard(Agenda {}))}>
        <Icon name={icons.clipboard_pen}/>"Add a scorecard"
      </button>
      <button on.click={overlays.open_form(candidate.id, :drop_out)}>
        <Icon name={icons.log_out}/>"Drop out"
      </button>
    }
    <Menu class="ghost icon" aria-label="More">
      view label() { <Icon name={icons.ellipsis}/> }
      <MenuItem on.click={overlays.open_form(candidate.id, :details)}>"Edit details"</MenuItem>
      <MenuItem on.click={@is_asking = true}>"Delete candidate"</MenuItem>
    </Menu>
  </div>
}

view StagePicker(job: Job, candidate: Candidate) {
  <div class="segmented" role="group" aria-label="Stage">
    for stage in Stage.all {
      <button
        aria-label="Move to {stage.label}"
        aria-pressed={stage == candidate.stage}
        on.click={if stage != candidate.stage { moves.request(job, candidate, stage) }}
      >
        if stage == :offer and not candidate.holds_offer() and not job.can_offer(candidate) {
          <Icon name={icons.lock}/>
        }
        {stage.label}
      </button>
    }
  </div>
}
