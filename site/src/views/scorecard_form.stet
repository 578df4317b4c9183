// An interviewer's ratings. Every skill starts as "Not asked", which saves no score.
import ../rules/candidate { Candidate, Rating, Score, Scorecard }
import ../rules/job { Job }
import ../rules/skill { Skill, SkillId }
import ../state/overlays { Agenda }
import ../state/records
import ./form_dialog { FormDialog }
import ./wording { score_label, score_tone, skill_list }

data Entry { score: Score? = none, note: Text = "" }

fn ratings_from(
  skills: [Skill],
  entries: Map<SkillId, Entry>,
  agenda: Agenda,
) -> Map<SkillId, Rating> {
  // A skill that's left as "Not asked" gets no rating, and any other gets the score that was
  // picked.
  claim every skill in skills { result.get(skill.id)?.score == entries.get(skill.id)?.score }

  var ratings = Map<SkillId, Rating>()
  for skill in skills {
    entry = entries.get(skill.id) else continue
    score = entry.score else continue
    ratings[skill.id] = Rating {
      score,
      note: entry.note.trim(),
      question: agenda.questions.get(skill.id),
    }
  }

  ratings
}

pub view ScorecardForm(job: Job, candidate: Candidate, agenda: Agenda) {
  var author_id = agenda.interviewer.map(id => Text(id)) else ""
  var entries = Map<SkillId, Entry>()

  live planned = job.skills.filter(skill => agenda.questions.has(skill.id))
  live others = job.skills.filter(skill => not agenda.questions.has(skill.id))
  live author = job.panel.first_where(person => Text(person.id) == @author_id)?.id

  // Another tab or an Undo may end the booking, or pass it on. What has been entered stays, under
  // the same name.
  live is_from_booking = agenda.booking is some(id)
    and job.booking(id) is some(booking)
    and booking.interviewer == agenda.interviewer
    and booking.interviewer == @author
  live ratings = ratings_from(job.skills, @entries, agenda)
  live only_noted = job.skills.filter(
    skill => @entries.get(skill.id) is some(entry)
      and entry.score is none
      and not entry.note.is_blank()
  )

  fn still_needed() -> Text? {
    if job.panel.is_empty() { return "Add an interviewer under Setup first." }
    if @author is none { return "Choose the interviewer." }
    if not @only_noted.is_empty() { return "Rate {skill_list(@only_noted)}, or clear the note." }
    if @ratings.is_empty() { "Rate at least one skill." } else { none }
  }

  fn save() {
    card = Scorecard { interviewer: @author else return, ratings: @ratings }
    if records.add_scorecard(candidate.id, card, agenda.booking) { overlays.close_form() }
  }

  <FormDialog
    class="roomy"
    title="Scorecard for {candidate.name}"
    has_entries={not @entries.is_empty()}
    on.close={overlays.close_form()}
  >
    <p class="muted">"Rate only what you asked about. “Not asked” never counts against anyone."</p>
    if agenda.booking is not none and not @is_from_booking {
      <p class="alert warning" role="alert">
        "This booking has ended or gone to someone else. Check whose ratings these are."
      </p>
    }
    <form on.submit={save()}>
      <label>
        "Interviewer"
        <select disabled={@is_from_booking} value={edit @author_id}>
          <option value="">"Choose…"</option>
          for person in job.panel { <option value={Text(person.id)}>{person.name}</option> }
        </select>
      </label>
      if @planned.is_empty() or @others.is_empty() {
        <Entries skills={job.skills} agenda={agenda} entries={edit @entries}/>
      } else {
        <Entries skills={@planned} agenda={agenda} entries={edit @entries}/>
        <details>
          <summary>"Other skills that came up"</summary>
          <div class="stack">
            <Entries skills={@others} agenda={agenda} entries={edit @entries}/>
          </div>
        </details>
      }
      <footer>
        <span class="needed" role="status">{still_needed() else ""}</span>
        <button type="button" on.click={overlays.close_form()}>"Cancel"</button>
        <button class="primary" disabled={still_needed() is not none}>"Save scorecard"</button>
      </footer>
    </form>
  </FormDialog>
}

view Entries(skills: [Skill], agenda: Agenda, edit entries: Map<SkillId, Entry>) {
  for skill in skills {
    <SkillEntry
      skill={skill}
      question={agenda.questions.get(skill.id) else ""}
      entry={@entries.get(skill.id) else Entry {}}
      on.change={@entries[skill.id] = value}
    />
  }
}

view SkillEntry(skill: Skill, question: Str, entry: Entry, on.change: Entry) {
  <div class="entry" role="group" aria-label={skill.name}>
    <p>
      <strong>{skill.name}</strong> if question != "" { <q>{question}</q> }
    </p>
    <div class="choices">
      <label data-tone="untested">
        <input
          type="radio"
          name="score-{skill.id}"
          aria-label="{skill.name}: Not asked"
          checked={entry.score is none}
          on.change={on.change(Entry { ..entry, score: none })}
        />
        "Not asked"
      </label>
      for score in 1..=4 {
        <label data-tone={score_tone(score)}>
          <input
            type="radio"
            name="score-{skill.id}"
            aria-label="{skill.name}: {score_label(score)}"
            checked={entry.score == score}
            on.change={on.change(Entry { ..entry, score })}
          />
          <b>"{score}"</b>{score_label(score)}
        </label>
      }
    </div>
    if question != "" or entry != Entry {} {
      <textarea
        rows="1"
        aria-label="Note on {skill.name}"
        placeholder="What did you see or hear?"
        value={entry.note}
        on.input={on.change(Entry { ..entry, note: value })}
      ></textarea>
    }
  </div>
}
