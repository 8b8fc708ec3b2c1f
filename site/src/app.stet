import icons { Icon }
import widgets/dialog
import ./editor { Editor }
import ./examples { Example }
import ./picture { Picture }
import ./questions { Asking, Stumped, Trail }
import ./samples { Sample }
import ./state
import ./symbol_key { SymbolKey }
import ./verdict { Verdict }
import ./walkthrough { Walkthrough }

fn switch_to(sample: Sample?) {
  if sample == state.chosen_sample { return }
  state.choose(sample)
  editor.set_aside()
}

view Page() {
  <div class="page">
    <header>
      <hgroup>
        <h1>"Stitch Rescue"</h1>
        <p>"Find a mistake far below your needle, and undo as little as you can."</p>
      </hgroup>
      <select
        aria-label="What you're knitting"
        disabled={state.repair is not none}
        value={state.chosen_sample?.name else "own"}
        on.change={switch_to(Sample.from_name(value))}
      >
        for sample in Sample.all { <option value={sample.name}>{sample.label}</option> }
        <option value="own">{state.own_label}</option>
      </select>
      if state.is_own and not editor.is_shown {
        <button
          class="ghost"
          aria-label="Edit pattern"
          disabled={state.repair is not none}
          on.click={editor.open()}
        >
          <Icon name={icons.pencil}/><span class="wide-only">"Edit pattern"</span>
        </button>
      }
      <button
        class="ghost"
        aria-label="Start over"
        disabled={state.answers.is_empty()}
        on.click={state.start_over()}
      >
        <Icon name={icons.rotate_ccw}/><span class="wide-only">"Start over"</span>
      </button>
    </header>
    if editor.is_shown {
      <Editor/>
    } else {
      <main>
        <Picture/>
        <section class="panel" aria-label="Troubleshooter"><Panel/></section>
      </main>
    }
    <dialog.ConfirmDialog/>
  </div>
}

view Panel() {
  if state.diagnosis is some(diagnosis) and state.repair is some(repair) {
    <Walkthrough diagnosis={diagnosis} repair={repair}/>
  } else {
    <Troubleshooter/>
  }
  if state.answers.is_empty() { <Examples/> }
  if state.style == :charted { <SymbolKey chart={state.whole.chart}/> }
}

view Troubleshooter() {
  if not state.answers.is_empty() { <Trail/> }
  if state.question is some(question) {
    <Asking question={question}/>
  } else if state.diagnosis is some(diagnosis) {
    <Verdict diagnosis={diagnosis}/>
  } else {
    <Stumped/>
  }
}

view Examples() {
  <aside class="examples">
    <p class="muted">"No knitting to hand? Try one of these."</p>
    for example in Example.all {
      <button class="link" on.click={state.try_example(example)}>{example.label}</button>
    }
  </aside>
}
