// The panel that takes her through a repair, a step at a time.
import icons { Icon }
import ./advice { Diagnosis }
import ./clue { stitch_numbers }
import ./directions { Direction, direction_for }
import ./repair { tally_after }
import ./session { Repair }
import ./state
import ./words { remedy_name }

pub view Walkthrough(diagnosis: Diagnosis, repair: Repair) {
  live directions = repair.steps.map(step => direction_for(step, diagnosis))

  fault = diagnosis.patch.fault

  <div class="context">
    <button class="ghost small" on.click={state.leave_repair()}>
      <Icon name={icons.arrow_left}/>"Remedies"
    </button>
    <p class="muted">
      "{remedy_name(repair.remedy)}: row {fault.row + 1}, {stitch_numbers(diagnosis.chart, fault)}"
    </p>
  </div>
  <Stepper repair={repair}/>
  <article class="step" class.finished={repair.is_finished()} aria-live="polite">
    <small class="muted">"Step {repair.current + 1} of {repair.steps.size}"</small>
    <Instructions direction={@directions[repair.current]}/>
    if repair.is_finished() {
      <button class="primary" on.click={state.start_over()}>"Find another mistake"</button>
    }
  </article>
  <Tally diagnosis={diagnosis} repair={repair}/>
  <details open>
    <summary>"All the steps"</summary>
    <ol class="all-steps">
      for i, direction in @directions key i {
        <li aria-current={if i == repair.current { some("step") } else { none }}>
          <button
            class="link"
            aria-label="Step {i + 1}: {direction.title}"
            on.click={state.jump_to(i)}
          >
            {direction.title}
          </button>
          if not direction.pattern.is_empty() { " " <span class="muted">{direction.pattern}</span> }
        </li>
      }
    </ol>
  </details>
}

// This is above the words, so that its buttons stay put however long those are.
view Stepper(repair: Repair) {
  <div class="stepper">
    <button disabled={repair.current == 0} on.click={state.step_by(-1)}>"Back"</button>
    <input
      type="range"
      aria-label="Step"
      min="1"
      max={repair.steps.size}
      value={repair.current + 1}
      on.input={state.go_to(value - 1)}
    />
    <button class="primary" disabled={repair.is_finished()} on.click={state.step_by(1)}>
      "Next"
    </button>
  </div>
}

view Instructions(direction: Direction) {
  <h2 id="heading" tabindex="-1">{direction.title}</h2>
  <p class="text">{direction.text}</p>
  if not direction.notes.is_empty() {
    <ul class="notes">
      for note in direction.notes { <li>{note}</li> }
    </ul>
  }
  if not direction.pattern.is_empty() { <p class="pattern">{direction.pattern}</p> }
  for term in direction.terms key term.short {
    <p class="term"><b>{term.short}</b> " {term.meaning}"</p>
  }
}

view Tally(diagnosis: Diagnosis, repair: Repair) {
  tally = tally_after(repair.so_far(), diagnosis.counted)

  <dl class="figures tally" aria-label="After this step">
    <div><dt>"On the needle"</dt><dd>"{tally.on_needle}"</dd></div>
    <div><dt>"Held aside"</dt><dd>"{tally.held}"</dd></div>
    <div>
      <dt>"Chart, row {diagnosis.chart.rows.size}"</dt><dd>"{diagnosis.chart.needle_count()}"</dd>
    </div>
  </dl>
}
