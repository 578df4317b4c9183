import extra/sortable
import ../rules/candidate { CandidateId, Stage }
import ../rules/job { Job }
import ../state/moves
import ./card { Card }
import ./marks { Legend }

pub view Board(job: Job) {
  live columns = Stage.all.map(stage => job.column(stage))
  live board = sortable.board(@columns, it => it.id, it => it.name, on.move: drop(value))

  fn drop(move: sortable.Move<CandidateId>) {
    candidate = job.candidate(move.id) else return
    moves.request(job, candidate, Stage.all[move.to.list], move.before)
  }

  if @columns.all(column => column.is_empty()) {
    <p class="alert primary">"Nobody is on the board. Add a candidate to begin."</p>
  }
  <Legend/>
  <div class="board">
    for at, stage in Stage.all key stage {
      <section class="lane" data-stage={stage}>
        <header>
          <h2>{stage.label} <span class="count">"{@columns[at].size}"</span></h2>
          <p>{hint(stage)}</p>
        </header>
        if stage == :offer { <FreeOpenings count={job.free_openings()}/> }
        <sortable.Column class="cards" board={@board} index={at} label={stage.label}>
          view row(candidate) { <Card job={job} candidate={candidate}/> }
        </sortable.Column>
      </section>
    }
  </div>
}

table hint(stage: Stage) -> Str {
  :screening  => "A first conversation"
  :interviews => "Find out what's still unknown"
  :offer      => "Required skills rated, or excepted"
  :hired      => "They said yes"
}

view FreeOpenings(count: Int) {
  <p class="vacancy">
    if count == 0 {
      "No opening is free"
    } else {
      "Room for {count.with_noun("more offer", "more offers")}"
    }
  </p>
}
