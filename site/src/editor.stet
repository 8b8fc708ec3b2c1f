// Where she writes a pattern of her own.
import ./guide { Guide }
import ./refusal { Refusal }
import ./state

// Whether she has pressed "Edit pattern".
var is_editing = false

// What she has put in the box, and why it was last refused.
var edited: Text? = none
var last_refusal: Refusal? = none

pub live is_shown = match state.own {
  none => false
  // There's no chart to show in its place.
  some(:unwritten | :refused(_)) => true
  // A repair that's begun in another tab hides the editor, which could otherwise end it.
  some(:accepted(_)) => @is_editing and state.repair is none
}

// It starts with the pattern that's saved, and with the refusal of that if there is one.
live draft = @edited else state.pattern

live shown_refusal: Refusal? = @last_refusal
  else if state.own is some(:refused(why)) { why } else { none }

pub fn open() {
  (@edited, @last_refusal, @is_editing) = (state.pattern, none, true)
  state.turn_page()
}

fn close() {
  (@last_refusal, @is_editing) = (none, false)
  state.turn_page()
}

// She has chosen something else to knit. If she has no pattern yet, her text waits for her.
pub fn set_aside() { @is_editing = false }

fn use_draft() {
  state.use_pattern(@draft) catch refused {
    @last_refusal = refused
    Window.focus("refusal")
    return
  }

  close()
}

pub view Editor() {
  <main class="editor">
    <form class="stack" on.submit={use_draft()}>
      <hgroup>
        <h2 id="heading" tabindex="-1">"Write your pattern"</h2>
        <p>"Give the cast-on, and then each row in the order that you work it."</p>
      </hgroup>
      <textarea
        aria-label="Your pattern"
        aria-invalid={@shown_refusal is not none}
        autocapitalize="off"
        spellcheck="false"
        value={@draft}
        on.input={@edited = value}
      ></textarea>
      <div class="row">
        <button class="primary">"Use this pattern"</button>
        if state.own is some(:accepted(_)) {
          <button type="button" on.click={close()}>"Cancel"</button>
        }
      </div>
      if @shown_refusal is some(refusal) {
        <div id="refusal" class="refusal alert danger" role="alert" tabindex="-1">
          if not refusal.line.is_empty() { <blockquote>{refusal.line}</blockquote> }
          <p>{refusal.reason.explained()}</p>
        </div>
      }
    </form>
    <Guide/>
  </main>
}
