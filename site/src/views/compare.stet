// Everyone who's still in play, side by side.
import fields { Fields }
import extra/data_table { column }
import ../rules/candidate { CandidateId, Stage }
import ../rules/evidence { average, finding }
import ../rules/job { Job }
import ../rules/plan
import ../rules/skill { Skill }
import ../state/overlays
import ./marks { FindingChip }
import ./wording { level_text, skill_list }

// The table sorts a blank last in both directions, so having no average never ranks as the lowest.
data Row { id: Text, name: Text, stage: Stage, average: Int?, rated: Int }
Row is Fields

fn rows(job: Job) -> List<Row> {
  job.candidates.filter(it => it.exit is none).map(candidate => Row {
    id: Text(candidate.id),
    name: candidate.name,
    stage: candidate.stage,
    average: average(candidate, job.skills),
    rated: job.skills.count(skill => skill.is_required and candidate.is_rated_on(skill.id)),
  })
}

fn field_of(skill: Skill) -> Text { "skill-{skill.id}" }

fn columns(job: Job) -> List<data_table.Column> {
  var all: List<data_table.Column> = [
    column("name", "Candidate"),
    column("stage", "Stage"),
    column("average", "Average"),
    column("rated", "Required rated"),
  ]
  for skill in job.skills {
    all.push(column(field_of(skill), skill.name, has_data: false))
  }

  all
}

pub view Compare(job: Job) {
  live table =
    data_table.table(rows(job), row => row.id, columns(job), default_sort: "-stage,-rated")

  <section class="paper">
    <hgroup>
      <h2>{headline(job)}</h2>
      <p>"An average covers only what's established, so read it beside how much has been rated."</p>
    </hgroup>
    <data_table.Table
      table={@table}
      label="Candidates"
      class="pin-first"
      cards={false}
      empty="Nobody is in play yet."
    >
      view cell(row, field) { <Cell job={job} row={row} field={field}/> }
    </data_table.Table>
    if @table.page_count > 1 { <data_table.Footer table={@table}/> }
  </section>
}

fn headline(job: Job) -> Text {
  spots = plan.blind_spots(job)
  if spots.is_empty() { "Side by side" } else { "You know least about {skill_list(spots)}" }
}

view Cell(job: Job, row: Row, field: Str) {
  candidate = job.candidate(CandidateId(row.id)) else return

  match field {
    "name" => <button class="link" on.click={overlays.open_profile(CandidateId(row.id))}>
      {row.name}
    </button>
    "stage" => "{row.stage.label}"
    "average" => <strong class="average">
      {average(candidate, job.skills).map(level_text) else "None yet"}
    </strong>
    "rated" => <span class="rated">"{row.rated} of {job.skills.count(it => it.is_required)}"</span>
    else => if job.skills.first_where(it => field_of(it) == field) is some(skill) {
      <span class="tile"><FindingChip found={finding(candidate, skill.id)}/></span>
    }
  }
}
