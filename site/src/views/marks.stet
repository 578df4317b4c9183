// The small drawings of evidence, which look the same wherever they appear.
import ../rules/candidate { Score }
import ../rules/evidence { Finding, bar }
import ./wording { finding_text, score_tone, tone }

pub view FindingChip(found: Finding) {
  <span class="finding" data-tone={tone(found)}>{finding_text(found)}</span>
}

// The scale from 1 to 4, with a dot for each interviewer. An untested skill gets no scale at all,
// since an empty one would read as zero.
pub view Scale(scores: [Score]) {
  if scores.is_empty() {
    <span class="no-scale"></span>
  } else {
    <span
      class="scale"
      role="img"
      aria-label="Rated {scores.sorted().map(score => "{score}").join(", ")} out of 4"
    >
      for step in 1..=4 {
        <span class="step" data-tone={score_tone(step)}>
          for dot in 0..scores.count(score => score == step) { <i></i> }
        </span>
      }
    </span>
  }
}

pub view Legend() {
  <ul class="legend" aria-label="Key">
    <li><FindingChip found={:established(35)}/>"Established"</li>
    <li><FindingChip found={:established(20)}/>"Established, below the bar of {bar}"</li>
    <li><FindingChip found={:disputed}/>"Interviewers disagree"</li>
    <li><FindingChip found={:untested}/>"Nobody asked. Never a low score"</li>
    <li><Scale scores={[2, 4]}/>"A dot for each interviewer, 1 to 4"</li>
  </ul>
}
