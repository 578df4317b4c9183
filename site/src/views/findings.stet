// What's known about a candidate, skill by skill, and the scorecards that it comes from.
import icons { Icon }
import ../rules/candidate { Candidate, Scorecard }
import ../rules/evidence { average, finding, opinions, scores }
import ../rules/job { Job }
import ../rules/skill { Skill }
import ../state/records
import ./exception { ExceptionNote }
import ./marks { FindingChip, Scale }
import ./wording { level_text, score_label, score_tone }

pub view Findings(job: Job, candidate: Candidate) {
  live established = job.skills.count(skill => finding(candidate, skill.id) is :established(_))

  <section class="findings" tabindex="-1">
    <h3>"What we know"</h3>
    <p class="lead">
      if average(candidate, job.skills) is some(level) {
        "Averages {level_text(level)} of 4 on {@established.with_noun("established skill", "established skills")}."
        if @established < job.skills.size { " The rest aren't counted." }
      } else {
        "Nothing is established yet, so there's no average."
      }
    </p>
    for skill in job.skills {
      <SkillFinding job={job} candidate={candidate} skill={skill}/>
    }
  </section>
}

view SkillFinding(job: Job, candidate: Candidate, skill: Skill) {
  <div class="skill" data-skill={skill.name}>
    <div class="verdict">
      <h4>
        {skill.name} if not skill.is_required { <small>" (bonus)"</small> }
      </h4>
      <Scale scores={scores(candidate, skill.id)}/>
      <FindingChip found={finding(candidate, skill.id)}/>
    </div>
    for author, rating in opinions(candidate, skill.id) {
      <p class="opinion">
        <b data-tone={score_tone(rating.score)} data-tip={score_label(rating.score)}>
          "{rating.score}"
        </b>
        <span data-tip={rating.question}>
          {job.interviewer_name(author)} if rating.note != "" { ": " <q>{rating.note}</q> }
        </span>
      </p>
    }
    if candidate.exceptions.get(skill.id) is some(exception) {
      <ExceptionNote exception={exception}>
        <button
          class="ghost icon small"
          aria-label="Remove the exception for {skill.name}"
          on.click={records.remove_exception(candidate.id, skill.id)}
        >
          <Icon name={icons.trash_2}/>
        </button>
      </ExceptionNote>
    }
  </div>
}

pub view Scorecards(job: Job, candidate: Candidate) {
  <section tabindex="-1">
    <h3>"Scorecards"</h3>
    <p class="lead">
      if candidate.scorecards.is_empty() {
        "There are none yet."
      } else {
        "Oldest first. If someone rates a skill twice, the later rating counts."
      }
    </p>
    for position, card in candidate.scorecards key position {
      <div class="scorecard">
        <details>
          <summary>
            <span>
              {job.interviewer_name(card.interviewer)} <small>{summary(job, card)}</small>
            </span>
          </summary>
          <WrittenRatings job={job} card={card}/>
        </details>
        // The next scorecard takes over this row. The key gives it a new button, on which Stet
        // drops a second click or tap for half a second. The count catches a slower double click.
        <button
          key={candidate.scorecards.size}
          class="ghost icon small"
          aria-label="Delete scorecard {position + 1}"
          on.click={if event.click_count < 2 { records.remove_scorecard(candidate.id, position) }}
        >
          <Icon name={icons.trash_2}/>
        </button>
      </div>
    }
  </section>
}

// All that one scorecard says, including any rating that a later one has replaced.
view WrittenRatings(job: Job, card: Scorecard) {
  <dl>
    for skill in job.skills {
      rating = card.ratings.get(skill.id) else continue
      <dt>"{skill.name}: {score_label(rating.score)}"</dt>
      if rating.question is some(question) { <dd>"Asked: {question}"</dd> }
      if rating.note != "" { <dd><q>{rating.note}</q></dd> }
    }
  </dl>
}

fn summary(job: Job, card: Scorecard) -> Text {
  rated =
    job.skills.filter_map(skill => card.ratings.get(skill.id).map(it => "{skill.name} {it.score}"))
  if rated.is_empty() { "Only skills that the job no longer lists" } else { rated.join(", ") }
}
