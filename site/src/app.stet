import icons { Icon }
import ./picture { Picture }
import ./questions { Asking, Stumped, Trail }
import ./samples { Sample }
import ./state
import ./verdict { Verdict }
import ./walkthrough { Walkthrough }

view Page() {
  <div class="page">
    <header>
      <hgroup>
        <h1>"Stitch Rescue"</h1>
        <p>"Find a mistake far below your needle, and undo as little as you can."</p>
      </hgroup>
      <select
        aria-label="What you're knitting"
        disabled={state.repair is not none}
        value={state.session.sample}
        on.change={state.set_sample(value)}
      >
        for sample in Sample.all { <option value={sample.name}>{sample.label}</option> }
      </select>
      <button class="ghost" disabled={state.answers.is_empty()} on.click={state.start_over()}>
        <Icon name={icons.rotate_ccw}/>"Start over"
      </button>
    </header>
    <main>
      <Picture/>
      <section class="panel" aria-label="Troubleshooter"><Panel/></section>
    </main>
  </div>
}

view Panel() {
  if state.diagnosis is some(diagnosis) and state.repair is some(repair) {
    <Walkthrough diagnosis={diagnosis} repair={repair}/>
  } else {
    <Troubleshooter/>
  }
}

view Troubleshooter() {
  if not state.answers.is_empty() { <Trail/> }
  if state.question is some(question) {
    <Asking question={question}/>
  } else if state.diagnosis is some(diagnosis) {
    <Verdict diagnosis={diagnosis}/>
  } else {
    <Stumped/>
  }
}
