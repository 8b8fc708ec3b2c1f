// The panel that says where the mistake is, what hangs on it and what to do about it.
import icons { Icon }
import ./advice { Diagnosis, Remedy }
import ./chart { Arrow }
import ./clue { stitch_numbers }
import ./state
import ./words

pub view Verdict(diagnosis: Diagnosis) {
  (chart, fault, stitch) = (diagnosis.chart, diagnosis.patch.fault, diagnosis.stitch())
  rows_above = diagnosis.rows_to_redo() - 1

  // Until her count can be read, nothing is advised and no repair can be begun.
  awaits_count = state.session.count.reading() is :unreadable

  <div class="found">
    <h2 id="heading" tabindex="-1">"Row {fault.row + 1}, {stitch_numbers(chart, fault)}"</h2>
    <Nudges diagnosis={diagnosis}/>
  </div>
  <p class="story">
    "It's {words.depth(rows_above, rows_above)}, where the chart has {stitch.kind.phrase} in "
    "{stitch.yarn.name}. {words.path_upward(diagnosis)}"
  </p>
  <dl class="figures patch-size">
    <div><dt>"Rows deep"</dt><dd>"{diagnosis.rows_to_redo()}"</dd></div>
    <div><dt>"Columns wide"</dt><dd>"{diagnosis.patch.width(chart)}"</dd></div>
    <div><dt>"Stitches in the patch"</dt><dd>"{diagnosis.patch.loop_count(chart)}"</dd></div>
  </dl>
  <CountField diagnosis={diagnosis} awaits_count={awaits_count}/>
  <ul class="remedies">
    for remedy in Remedy.all.sorted_by(it => (it != diagnosis.advice(), not diagnosis.offers(it))) {
      <RemedyCard diagnosis={diagnosis} remedy={remedy} awaits_count={awaits_count}/>
    }
  </ul>
}

view Nudges(diagnosis: Diagnosis) {
  <div class="nudges" role="group" aria-label="Move the pin">
    for arrow in Arrow.all {
      <button
        class="icon ghost small"
        aria-label="Move the pin {arrow.name}"
        disabled={diagnosis.chart.beside(diagnosis.patch.fault, arrow) is none}
        on.click={state.nudge(arrow)}
      >
        match arrow {
          :left => <Icon name={icons.arrow_left}/>
          :up => <Icon name={icons.arrow_up}/>
          :down => <Icon name={icons.arrow_down}/>
          :right => <Icon name={icons.arrow_right}/>
        }
      </button>
    }
  </div>
}

// The count is taken at each key. If that waited until she left the field, the cards would move
// under the very press or Tab that she left it by.
view CountField(diagnosis: Diagnosis, awaits_count: Bool) {
  is_off = diagnosis.counted != diagnosis.expected_count()

  <div class="count">
    <span>
      <label for="count">"Count the stitches on your needle"</label>
      <small class.danger={awaits_count or is_off} aria-live="polite">
        if awaits_count { {words.unread_count} } else { {words.count_verdict(diagnosis)} }
      </small>
    </span>
    <input
      inputmode="numeric"
      id="count"
      placeholder="{diagnosis.expected_count()}"
      aria-invalid={awaits_count}
      value={state.session.count.text}
      on.input={state.set_count(value)}
    />
  </div>
}

view RemedyCard(diagnosis: Diagnosis, remedy: Remedy, awaits_count: Bool) {
  is_advised = remedy == diagnosis.advice() and not awaits_count

  <li class="remedy" class.advised={is_advised} class.ruled-out={not diagnosis.offers(remedy)}>
    <div>
      <h3>
        {words.remedy_name(remedy)}
        if is_advised { <span class="badge primary">"Advised"</span> }
      </h3>
      if diagnosis.obstacle(remedy) is some(obstacle) {
        <p>{words.excuse(obstacle)}</p>
      }
      if diagnosis.allows(remedy) {
        <p>
          "{words.remedy_summary(diagnosis, remedy)} "
          <span class="time">"About {words.roughly(diagnosis.time_for(remedy))}."</span>
        </p>
      }
    </div>
    if diagnosis.offers(remedy) {
      <button
        class.primary={is_advised}
        aria-label="Show me: {words.remedy_name(remedy)}"
        disabled={awaits_count}
        on.click={state.begin(remedy)}
      >
        "Show me"
      </button>
    } else if diagnosis.can_overrule(remedy) {
      <button disabled={awaits_count} on.click={state.begin(remedy, is_overruled: true)}>
        "Drop anyway"
      </button>
    }
  </li>
}
