# Stitch Rescue

Stitch Rescue is a web page for a knitter who has spotted a mistake many rows below her needle. It
finds the wrong stitch on a chart, works out the smallest *patch* of stitches that has to be undone
to reach it, and takes you through the quickest repair, with a picture at every step.

It runs in the browser, with no server. It's written in Stet, whose pages are experimental.

    stet run --watch                  # serves it at http://127.0.0.1:8080
    stet release                      # writes the site to site/dist
    stet prove --thorough             # checks the proofs
    stet test --thorough --scripts    # runs the tests, which need Chromium

## One mistake, from start to finish

Say that you've knitted all 50 rows of the sweater front, which is what the page opens on, and one
twist of the right-hand cable crosses the wrong way.

1. The page asks "Which motif is it near?" Press **Rope cables**, and it could be 360 stitches.
2. It asks "What does it look like?" Press **A backward cable**, which leaves 8.
3. It asks "Which one?" Press **The right cable**, which leaves 4.
4. It asks "How far up?" Press **The second twist**.

The page pins "Row 35, stitches 7–10". The patch is 16 rows deep and 4 columns wide, and has 64
stitches. You count 47 stitches on your needle and type that in, and the chart has 47 too. There's a
card for each remedy.

| Card | What it says |
|-|-|
| Drop down to it (Advised) | Let down 4 columns, and rework 64 stitches. About 25 min. |
| Unravel whole rows | Take out 16 rows, and reknit 792 stitches. About 55 min. |
| Cover it | Embroidery only hides a wrong color. |

Press **Show me** on the first card, and then **Next** after each of the 21 steps.

| Step | Title | What you do |
|-|-|-|
| 1 | Mark the place | Put one marker 4 stitches in from the right edge, and another 39 in from the left. |
| 2 | Let down to row 35 | Slide off the 4 loops between them, and undo the patch. That leaves 43 on the needle. |
| 3 | Catch the foot of the ladder | Put the 4 loops of row 34 on a spare needle. |
| 4–19 | Rework row 35, up to row 50 | Work "2/2 RC" in rows 35, 41 and 47, and "k4" in the others. |
| 20 | Back on the needle | Slip the 4 loops back, and take off the markers. |
| 21 | Count, and carry on | Check that your needle holds 47 stitches. |

## The rules

A rule that's marked **(proved)** is proved for any chart whose rows fit together. The mark covers
the sentence that it ends. Everything else is only tested.

### Finding the stitch

Choose the sweater front, the sleeve or your own pattern, and slide "Rows knitted" to the row on
your needle. Then answer the questions, tap the stitch in the picture, or try an example.

- A stitch is ruled out only by an answer that doesn't fit it, and no answer on offer rules out
  every stitch **(proved)**. Every path of answers ends at one stitch, and true ones end on the
  mistake.
- A stitch is in an area of the chart just when one of its loops is **(proved)**. A motif's area
  includes the margin that the sample gives it, which is the same on the left as on the right.
- Tapping a choice's letter in the picture does just what pressing that choice does.
- A double click or double tap zooms, and only its first half pins or answers. A tap is a second
  half if it's within half a second and 26 pixels of the last.
- "A ladder" and "An extra column" fit any stitch, and explain a count that's one short or one over
  **(proved)**.
- "A missing hole" fits any increase or yarn over, and "A missing decrease" any decrease. Each loop
  below is taken to have gone on as one loop. Only these four looks change the count.
- "Wrong color" fits a plain knit whenever its own row, or a knitted row next to it, has another
  yarn **(proved)**. It also fits every stitch of a row that has several yarns.
- Either "A stray bump" or "A missing bump" fits any stitch but a yarn over **(proved)**. The
  missing one is for a purl, a purl increase or a purl decrease.
- "A twisted stitch" fits all but a twisted knit, "A broken slant" any decrease, and "A backward
  cable" any crossing.

### The patch

The patch includes every later stitch that's worked through the faulty one, directly or through
others **(proved)**. It's the smallest such patch that has no gaps in a row **(proved)**. So a yarn
over is undone if it lies between two undone stitches. A cable's whole crossing counts as one
stitch.

### Your count

- The remedies are for the one stitch that's left, and go by how you say it looks and what you
  counted **(proved)**. They follow the count as you type it, so one press on "Show me" begins on
  the count that's in the field. Tab goes from the field to the first remedy.
- A count is a whole number from 0 to 999. If you leave it blank, the needle is taken to be out by
  this one mistake, or empty if that's more than it has.
- Any other text is asked for again, and nothing is advised. No repair is shown while the field has
  text that wasn't read as a count **(proved)**. Such text is kept for as long as a count would be.
- The mistake *explains your count* if the needle is out by just what the mistake adds or loses, and
  the patch's top row has at least as many stitches as were lost.

### The remedies

- **Covering** is offered just when the mistake is a wrong color, the chart has a plain knit there
  and your count is the chart's **(proved)**.
- **Unraveling** is always offered **(proved)**.
- **Dropping** is offered just when none of these rules it out **(proved)**. The card gives the
  first that applies.
  1. The mistake is a missing hole, and the patch above it has a decrease or a cable, or has an
     increase above a missed yarn over. The page can't know how you worked those without the stitch.
  2. The mistake doesn't explain your count.
  3. The patch is more than six columns wide.
- **"Drop anyway"** is possible just when the width alone rules dropping out, however wide the patch
  is **(proved)**. The card then keeps its place and its reason, and gains its figures and that
  button, while any other card that's ruled out has only its reason. Once begun, such a drop is a
  repair like any other, and back at the remedies it's ruled out again.
- The advice is the remedy on offer with the least estimated time, so it's never "Drop anyway"
  **(proved)**. The reason given against a remedy is true **(proved)**.
- The repair that's shown is the one that you chose, and one that's ruled out is shown only if it's
  a drop that's saved as overruled **(proved)**. Only "Drop anyway" saves it so. A saved repair that
  these rules don't allow opens at the remedies.

### The steps

- After a repair, the needle holds exactly the chart's number of stitches, and no loop is left on a
  pin or a spare needle **(proved)**. What's proved is the sum: your count, less what the steps take
  off, plus what they put on.
- The steps come in a workable order, and by that sum none takes more loops than you have
  **(proved)**.
- Dropping and unraveling redo each row once, from the mistake's up to the needle's, with the
  chart's own stitches and yarns **(proved)**. The words give each row from the side that they name,
  say when to change yarn, and explain each abbreviation.
- Unraveling puts in a lifeline before anything is undone, and takes it out at the last step
  **(proved)**. You count that row before you thread it, so none is left in if there's a lower
  mistake.
- Dropping puts markers round just the top of the patch, lets down all that's between them, and
  takes them off only after the top row is reworked **(proved)**. You then slip back the stitches
  that you moved, so that all are on one needle.
- Each row of a drop is reworked into the loops that the chart has below it, and you pin just the
  loops that you'll take back, on the same sides **(proved)**. No drop to a missing hole pins a loop
  **(proved)**. Each row is reworked with its own yarn, and no strand is left hanging.
- An edge stitch is dropped like any other, with each half of a long loop as one row's strand.
  You're told so just when the knitting is flat and the patch has the first or last stitch of a row.
- "Drop anyway" ends by easing the slack, and no other repair does **(proved)**.

### Keeping your place

- The browser remembers your answers, your count and your place over a reload.
- "Back", "Next", the slider and the list of steps move you without asking. Moving between steps
  never changes your choice of remedy, while changing an answer, the pin, the rows or the count ends
  the repair **(proved)**.
- After the first step and before the last, no single press loses your place. "Remedies" and "Start
  over" ask first.

### Your own pattern

    Cast on 36
    Row 1: (k2, p2, k4, p2, k2) × 3
    Row 2: (p2, k2, p4, k2, p2) to end
    Row 3: (k2, p2, 2/2 RC, p2, k2) to end
    Row 4: repeat row 2
    Rows 5–22: repeat rows 1–4

- The first line is "Cast on 36" or "Cast on 36 in the round", and the cast-on is cream. Rows are
  numbered from 1 without gaps.
- A row holds terms between commas, in working order, or repeats earlier rows. Their words are taken
  in turn, may stop partway, and are read afresh for the new row's side and count.
- The terms are those that the directions use, so a sample's rows, as unraveling gives them, are a
  pattern with that sample's chart. Any term may end with a yarn, and is otherwise cream.
- A group in brackets goes "× 3", "to end" or "to last 3", and has to fit a whole number of times,
  at least once. A lone "k" or "p" can do the last two, as in "k to end red" or "k red to end".
  Brackets don't nest, and numbers start at 1.
- "x" can stand for "×", and "-" for "–". Capitals, extra spaces and blank lines don't matter.
- In flat knitting, which the samples are, even rows are worked from the wrong side and charted
  reversed. There k and p swap, as do k2tog and p2tog, and kfb and pfb. "yo" is itself, "p1 tbl" is
  a twisted knit and is allowed nowhere else, and other terms are refused. So is any line that says
  "Round" or "Rounds".
- In the round, "Round" can stand for "Row", and every row is on the right side. No stitch or patch
  crosses the start of the round, where the picture cuts the tube open. Markers are counted from the
  round's start and end.
- A pattern is accepted only if each row uses exactly the stitches on the needle, it has 1 to 200
  rows, and neither a row nor the cast-on has over 250 stitches **(proved)**. Any pattern that keeps
  all these rules is accepted.
- Reading a pattern always comes to an end, and no text can crash the reading of a single line
  **(proved)**. The chart has the stitches and yarns that were read, in order, and the directions
  have a term for each **(proved)**. That your text is read correctly is only tested.
- A refused pattern changes nothing that's saved **(proved)**. The refusal quotes the first bad line
  and says why, and your text stays in the box, though not over a reload. A saved pattern that's
  refused opens in the editor, with its text and the refusal.
- An accepted pattern starts afresh with all its rows knitted, and "Start over", a sample and an
  example all keep it **(proved)**. It outlasts a reload too, and "Edit pattern" brings it back as
  you typed it, except during a repair.
- It has no motifs, so the first question is what the mistake looks like. Narrower rows are centered
  to the nearest whole box.
- A chart of over 8,000 boxes is drawn in detail only where it's in view. From far off, each knitted
  stitch is a fleck of its yarn.

## Limits

- The page takes it that there's one mistake, that the rest follows the chart, and that any stitch
  which the mistake adds or loses is carried up inside its patch.
- Dropping to a wrong color takes it that the right yarn runs behind the row, even if you never
  joined it.
- A drop of whole rows still speaks of one strand for each row.
- A count outlasts "Remedies" at the last step, though the repair may have changed it.
- Looking at a sample or an example puts your own pattern's "Rows knitted" back to all its rows, and
  loses an unaccepted edit to that pattern.
- On a phone, the "Rows knitted" slider is too coarse for 200 rows, and at 320 pixels wide its
  number is cut off.
- "As charted" draws your mistake, and not the chart's stitch.
- The zoom buttons can cover the pinned stitch on a large pattern.
- The times are guesses: 20 seconds for a stitch from a loose strand, however wide the drop, and 4
  for an ordinary one. They allow nothing for easing the slack.
- The page has only been tried in Chromium, and no knitter has tried the directions on real yarn.

## How it's checked

The proofs are about the chart, and not your real knitting. If a mistake added or lost a stitch, the
rows above it can't quite match the chart. So it isn't proved that the markers go round the right
stitches there, or that the loops you're told to pin come free. The proofs take as given how many
loops each stitch takes and makes, and what each step does with its loops. They end at the list of
steps, and don't reach its words, the pictures, the buttons, the estimates of time or the reading of
a count or a sample. Nor do they rule out a crash, as from an overflow on a far larger chart. That
the faulty stitch is on the chart is checked as the page runs.

The tests try the questions, the patch and dropping at every stitch of both samples, and of made-up
patterns of up to 8 rows of 16 stitches, flat and in the round. They take a sample's word for how
far a motif reaches. Slow models, kept apart from the code that they check, act out the patch
(patch_model), dropping (drop_model) and its loose strands (strand_model). Others work a pattern a
term at a time (sketch), knit the written rows (reader_model) and do just what the words say
(hands_model). Like the proofs, they take it that pinned loops come free.

Other tests press the page's buttons, and tap it with a mouse and a simulated finger. A pattern of
200 rows of 250 can be questioned, zoomed and tapped on a phone's screen. Timed by hand on a desktop
computer, it takes under a second to open and about a fifth of one for a press.

## Finding your way in site/src

| For | Read |
|-|-|
| Charts | span, stitch, chart, notation, piece, samples and charts/ |
| Your own pattern | line, own_pattern and refusal |
| Finding the stitch | mistake, clue, interview and examples |
| The patch, the remedies and the steps | patch, advice, repair and sequence |
| Words | words, terms, row_text and directions |
| What you've told the page | count, session, saved_form and state |
| Shapes to draw | layout, frame, ink, knitted, charted, scene and tracing |
| Drawing the picture | shown, picture, fabric, mending, needle and zones |
| Moving the camera | viewport and camera |
| Following a tap | taps |
| The rest of the page | app, editor, guide, questions, swatch, symbol_key, verdict and walkthrough |

A file's tests are beside it, with the ending .tests. The models and other tests that span several
files are named for their subject, and helpers.tests has what the page's tests share.

Of Stet's parts, the page uses the look, icons, widgets/dialog and extra/zoomable. It leaves these:

- widgets/tabs doesn't fit, since the two pictures are one drawing with a switch.
- extra/undo isn't needed, since the answers are already a list that's taken back from any point.
- extra/code_view doesn't wrap a long row on a phone, keeps Tab for indenting and has no language to
  color here.
- extra/gestures' Taps starts afresh at a third tap, so a triple tap would move the pin.
