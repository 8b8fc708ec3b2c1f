// The panel that asks where the mistake is and what it looks like.
import icons { Icon }
import ./clue { Answer, Clue, Topic }
import ./interview { Choice, Question }
import ./layout { lay_out }
import ./state
import ./swatch { AreaSwatch, LookSwatch }
import ./words { depth }
import ./zones { is_about_places, letter }

live whole_layout = lay_out(state.whole.chart, :knitted)

table wording(topic: Topic, is_round: Bool) -> (Str, Str) {
  :motif  | _     => ("Which motif is it near?", "If you can already see it in the picture, just tap it there.")
  :look   | _     => ("What does it look like?", "Hold your knitting with the right side facing you.")
  :figure | _     => ("Which one?", "Left and right are as you look at the right side.")
  :part   | _     => ("How far up?", "Look for the lowest stitch that's wrong.")
  :yarn   | _     => ("What color should it be?", "Go by the chart, whatever color it came out.")
  :row    | _     => ("Which row is it in?", "Find the lowest stitch that's wrong. For a ladder, that's the lowest rung.")
  :stitch | false => ("Which stitch is it?", "Count along its row from the right edge.")
  :stitch | true  => ("Which stitch is it?", "Count along its row from the start of the round.")
}

pub view Asking(question: Question) {
  (heading, hint) = wording(question.topic, state.whole.chart.is_round)

  <hgroup>
    <h2 id="heading" tabindex="-1">{heading}</h2>
    <p>{hint}</p>
  </hgroup>
  <div class="choices" class.tiled={question.topic is :motif | :look} key={state.answers.size}>
    for i, choice in question.choices key i {
      <button
        class="plain choice"
        aria-label={choice.answer.label}
        on.click={state.answer(choice.answer)}
        on.pointermove={state.preview(i)}
        on.pointerleave={state.preview(none)}
        on.focus={state.preview(i)}
        on.blur={state.preview(none)}
      >
        if is_about_places(question) { <span class="letter">{letter(i)}</span> }
        <Illustration clue={choice.answer.clue}/>
        <span class="words">
          <b>{choice.answer.label}</b>
          if detail(choice, question.topic) is some(words) { <small>{words}</small> }
        </span>
      </button>
    }
  </div>
  <footer class="row">
    if question.is_optional() {
      <button
        on.click={state.answer(Answer { topic: question.topic, label: "Not sure", clue: :unsure })}
      >
        "I'm not sure"
      </button>
    }
    <p class="suspects muted end" role="status">
      "It could be {state.suspects.size.with_noun("stitch", "stitches")}."
    </p>
  </footer>
}

view Illustration(clue: Clue) {
  match clue {
    :near(motif) => {
      area = (state.whole.motifs.get(motif) else return).thumbnail
      <AreaSwatch area={area} chart={state.whole.chart} layout={@whole_layout}/>
    }
    :looks(look) => <LookSwatch look={look}/>
    :should_be(yarn) => <span class="ball {yarn.name}"></span>
    else => {}
  }
}

// A second way to recognize a choice.
fn detail(choice: Choice, topic: Topic) -> Text? {
  (lowest, highest) = (try choice.suspects.first(), try choice.suspects.last())
  match choice.answer.clue {
    :looks(look) => look.hint
    _ if topic is :row | :part => depth(state.rows - 1 - highest.row, state.rows - 1 - lowest.row)
    else => none
  }
}

// Lowering the needle can leave the answers pointing at rows that aren't there.
pub view Stumped() {
  <hgroup>
    <h2 id="heading" tabindex="-1">"That part isn't knitted yet"</h2>
    <p>
      "Nothing up to row {state.rows} fits your answers. Raise “Rows knitted”, or change an answer."
    </p>
  </hgroup>
}

// What she has said so far. Each answer can be taken back.
pub view Trail() {
  <nav class="trail" aria-label="Your answers">
    for i, answer in state.answers key i {
      <button class="small" aria-label="Take back: {answer.label}" on.click={state.reconsider(i)}>
        {answer.label}<Icon name={icons.x}/>
      </button>
    }
  </nav>
}
