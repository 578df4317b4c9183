import ../rules/candidate { CandidateId, Stage }
import ../rules/job { Job }
import ./card { Card }
import ./marks { Legend }

pub view Board(job: Job) {
  live columns = Stage.all.map(stage => job.column(stage))

  <Legend/>
  <div class="board">
    for at, stage in Stage.all key stage {
      <section class="lane" data-stage={stage}>
        <header>
          <h2>{stage.label} <span class="count">"{@columns[at].size}"</span></h2>
          <p>{hint(stage)}</p>
        </header>
        <ul class="cards">
          for candidate in @columns[at] { <li><Card job={job} candidate={candidate}/></li> }
        </ul>
        if stage == :offer { <FreeOpenings count={job.free_openings()}/> }
      </section>
    }
  </div>
}

table hint(stage: Stage) -> Str {
  :screening  => "A first conversation"
  :interviews => "Find out what's still unknown"
  :offer      => "Required skills rated, or excepted"
  :hired      => "They said yes"
}

view FreeOpenings(count: Int) {
  <p class="vacancy">
    if count == 0 {
      "No opening is free"
    } else {
      "Room for {count.with_noun("more offer", "more offers")}"
    }
  </p>
}
