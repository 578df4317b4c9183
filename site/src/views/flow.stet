// The funnel, drawn as a river that narrows at each stage. A band is as thick as its people are
// many.
import ../rules/funnel { Step }

// Each stage is drawn in a box of 100 by 100, and all the job's candidates together are this thick.
const full_thickness = 72.0

// `steps` has every stage in order, and at least one candidate.
pub view Flow(steps: [Step]) {
  unit = full_thickness / F64(steps[0].reached)

  <figure>
    <div class="river">
      for step in steps key step.stage {
        <div data-flow={step.stage}>
          <p><strong>"{step.reached}"</strong>" reached {step.stage.label}"</p>
          <Bands step={step} unit={unit}/>
        </div>
      }
    </div>
    <figcaption>
      <span class="passed">"Moved on"</span>
      <span class="waiting">"Still there"</span>
      if steps.any(it => it.moved_back > 0) { <span class="moved-back">"Moved back"</span> }
      <span class="left">"Dropped out"</span>
      <span class="hired">"Hired"</span>
    </figcaption>
  </figure>
}

view Bands(step: Step, unit: F64) {
  (passed, waiting) = (F64(step.passed) * unit, F64(step.waiting) * unit)
  moved_back = F64(step.moved_back) * unit

  <svg viewBox="0 0 100 100" preserveAspectRatio="none" aria-hidden="true">
    <rect class="passed" width="100" height={passed.to_fixed(1)}/>
    <rect
      class={if step.stage == :hired { "hired" } else { "waiting" }}
      y={passed.to_fixed(1)}
      width={if step.stage == :hired { 100 } else { 35 }}
      height={waiting.to_fixed(1)}
    />
    if step.moved_back > 0 {
      <rect
        class="moved-back"
        y={(passed + waiting).to_fixed(1)}
        width="35"
        height={moved_back.to_fixed(1)}
      />
    }
    if step.left > 0 {
      <path class="left" d={falling_band(passed + waiting + moved_back, F64(step.left) * unit)}/>
    }
    <rect class="gate" width="1.5" height={(F64(step.reached) * unit).to_fixed(1)}/>
  </svg>
}

// A band that starts at the left edge, and curves down to the floor.
fn falling_band(top: F64, thickness: F64) -> Text {
  (upper, lower, landing) =
    (top.to_fixed(1), (top + thickness).to_fixed(1), (100.0 - thickness).to_fixed(1))
  "M0 {upper} C40 {upper} 35 {landing} 75 {landing} V100 C35 100 40 {lower} 0 {lower} Z"
}
