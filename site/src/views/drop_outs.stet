import ../rules/candidate { Stage }
import ../rules/funnel { Step }
import ../rules/job { Job }
import ../state/overlays
import ./flow { Flow }
import ./wording { listed }

pub view DropOuts(job: Job) {
  live steps = Stage.all.map(stage => funnel.step(job.candidates, stage))
  live leakiest = funnel.leakiest(@steps)

  if job.candidates.is_empty() {
    <p class="empty">"Once this job has candidates, you'll see where they drop out."</p>
    return
  }

  <section class="paper">
    <hgroup>
      <h2>{headline(@leakiest)}</h2>
      <p>
        "A stage's rate counts those who moved on or left, and not those who are still there or moved back."
      </p>
    </hgroup>
    <Flow steps={@steps}/>
  </section>
  <div class="losses" tabindex="-1">
    for step in @steps.filter(it => it.stage != :hired) key step.stage {
      <Losses job={job} step={step} is_worst={@leakiest.has(step)}/>
    }
  </div>
}

fn headline(leakiest: [Step]) -> Text {
  if leakiest.is_empty() { return "Nobody has dropped out yet" }
  "Candidates are likeliest to drop out at {listed(leakiest.map(it => "{it.stage.label}"))}"
}

view Losses(job: Job, step: Step, is_worst: Bool) {
  <section class="paper" class.worst={is_worst} data-losses={step.stage}>
    <header>
      <h3>{step.stage.label}</h3>
      if step.percent_lost() is some(percent) {
        <strong class="rate">"{percent}% drop out"</strong>
      }
      <p class="tally">
        "{step.left} dropped out, {step.passed} moved on, {step.waiting} still there"
        if step.moved_back > 0 { ", {step.moved_back} moved back" }
      </p>
    </header>
    for (exit, count) in funnel.reasons(job.candidates, step.stage) key exit {
      <div class="reason">
        <p>
          <b>"{count} × {exit.label}"</b> <small>
            if exit.is_withdrawal { "Withdrew" } else { "We said no" }
          </small>
        </p>
        for candidate in job.candidates.filter(
          it => it.reached() == step.stage and it.exit == exit
        ) {
          <button class="link" on.click={overlays.open_profile(candidate.id)}>
            {candidate.name}
          </button>
        }
      </div>
    }
  </section>
}
