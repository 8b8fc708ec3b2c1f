// Where she writes a pattern of her own.
import ./guide { Guide }
import ./state

pub view Editor() {
  <main class="editor">
    <form class="stack" on.submit={state.use_draft()}>
      <hgroup>
        <h2 id="heading" tabindex="-1">"Write your pattern"</h2>
        <p>"Give the cast-on, and then each row in the order that you work it."</p>
      </hgroup>
      <textarea
        aria-label="Your pattern"
        aria-invalid={state.refusal is not none}
        autocapitalize="off"
        spellcheck="false"
        value={state.draft}
        on.input={state.set_draft(value)}
      ></textarea>
      <div class="row">
        <button class="primary">"Use this pattern"</button>
        if state.has_pattern {
          <button type="button" on.click={state.close_editor()}>"Cancel"</button>
        }
      </div>
      if state.refusal is some(refusal) {
        <div id="refusal" class="refusal alert danger" role="alert" tabindex="-1">
          if not refusal.line.is_empty() { <blockquote>{refusal.line}</blockquote> }
          <p>{refusal.reason.explained()}</p>
        </div>
      }
    </form>
    <Guide/>
  </main>
}
