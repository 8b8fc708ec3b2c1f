# Stitch Rescue

A troubleshooter for a knitter who has spotted a mistake many rows below her needle. It pins the
stitch on a sample chart or on her own pattern, follows it up through cables, increases and
decreases, and takes her through the quickest repair, with a picture of the knitting at every step.

It runs in the browser, with no server. It's written in Stet, whose pages are experimental, and has
only been tried in Chromium.

## Using it

    stet run --watch    # serves it at http://127.0.0.1:8080
    stet release        # writes the site to site/dist

1. Choose the sweater front, the sleeve or your own pattern, and slide **Rows knitted** to the row
   on your needle.
2. Say which motif the mistake is near and what it looks like, until one stitch is left. Or tap it
   in the picture, or try one of the examples. Tapping a choice's letter in the picture does just
   what pressing that choice does. A double click or double tap zooms, and only its first half pins
   or answers. A tap counts as a second half if it's within half a second and 26 pixels of the last.
3. Count the stitches on your needle, and choose a remedy: cover it, drop down to it, or unravel
   whole rows. The remedies follow the count as you type it. A blank means that you haven't counted.
   While the field holds anything but that or a whole number from 0 to 999, nothing is advised and no
   repair can be begun. Such text is kept for as long as a count would be, even over a reload.
4. Follow the steps. The browser remembers your place. After the first step and before the last,
   "Remedies" and "Start over" ask before they forget it.

## A missing hole

The page can't know how you worked the rows above a stitch that you missed. So after "A missing hole",
dropping is ruled out if the patch above that stitch has a decrease or a cable. Above a missed yarn
over, an increase rules it out too. Whatever the count and the width, the card then has only that
reason, and no button. Such a drop that's saved already opens at the remedies.

## Dropping anyway

- If dropping is ruled out only because the patch is too wide, its card keeps its place and its
  reason, and gains the line about columns, stitches and time, and "Drop anyway". There's no limit on
  width.
- It overrules only the width. If the count or a missing hole rules dropping out, however wide the
  patch is, the card has only its reason.
- The steps are the usual ones, and the last ends with a sentence about easing the slack. No other
  repair has that sentence.
- It's never the advice, even when it's quickest, and never begins unless you press "Drop anyway".
- Once begun, it's a repair like any other. Back at the remedies, the card is ruled out again.

## Your own pattern

    Cast on 36
    Row 1: (k2, p2, k4, p2, k2) × 3
    Row 2: (p2, k2, p4, k2, p2) to end
    Row 3: (k2, p2, 2/2 RC, p2, k2) to end
    Row 4: repeat row 2
    Rows 5–22: repeat rows 1–4

- The first line is "Cast on 36" or "Cast on 36 in the round". Rows are numbered from 1 without
  gaps. There are 1 to 200, and neither a row nor the cast-on has over 250 stitches.
- A row holds terms between commas, in working order, or repeats earlier rows. Their words are taken
  in turn, may stop partway, and are read afresh for the new row's side and count.
- The terms are those that the directions use. Any may end with a yarn, and is otherwise cream. A
  group in brackets goes "× 3", "to end" or "to last 3", and has to fit a whole number of times, at
  least once. A lone "k" or "p" can do the last two, as in "k to end red" or "k red to end".
  Brackets don't nest, and numbers start at 1.
- "x" can stand for "×" and "-" for "–". Capitals, extra spaces and blank lines don't matter.
- In the round, "Round" can stand for "Row". Under a flat cast-on, a line that says "Round" or
  "Rounds" anywhere is refused. Such a pattern that's saved already opens in the editor, with your
  text and the refusal.
- Flat, even rows are worked from the wrong side, and charted reversed. There k and p swap, as do
  k2tog and p2tog, and kfb and pfb. "yo" is itself, "p1 tbl" is a twisted knit and is allowed nowhere
  else, and other terms are refused.
- In the round, every row is on the right side. There's no edge, so there are no long loops, and
  markers are counted from the start and the end of the round.
- A pattern is accepted only if each row uses exactly the stitches on the needle. A refusal quotes
  the first bad line and says why. Your text stays in the box, and your last pattern is kept.
- An accepted pattern starts afresh, with all its rows knitted and the narrower ones centered to the
  nearest whole box. It has no motifs, so the first question is what the mistake looks like.
- A chart of over 8,000 boxes is drawn in detail only where it's in view. From far off, each knitted
  stitch is a fleck of its yarn.
- It outlasts a reload, "Start over", a sample and an example. "Edit pattern" brings it back as you
  typed it, except during a repair. Text that hasn't been accepted doesn't outlast a reload.

## The rules that it keeps

The rules below are proved, for any chart whose rows fit together. The *patch* is the stitches that
have to be undone to reach the mistake. A mistake *explains her count* if the needle is out by just
what that mistake adds or loses, and the patch's top row has at least as many stitches as were lost.
A patch is *off the chart* if it's for a missing hole, and has a decrease or a cable above that, or an
increase above a missed yarn over.

### The patch

- **It includes every later stitch that's worked through the faulty one,** directly or through
  others. A cable's whole crossing counts as one stitch.
- **It's the smallest such patch** that has no gaps in a row. So a yarn over is undone if it lies
  between two undone stitches.

### The remedies

- **Covering is offered if, and only if,** she says that it's a wrong color, the chart has a plain
  knit there and her count is the chart's.
- **Dropping is offered if, and only if,** the mistake explains her count, and the patch isn't off the
  chart and is at most six columns wide.
- **She can drop anyway if, and only if,** all of that holds but the width. It's never the advice, and
  it's the only repair that ends by easing the slack.
- Unraveling is always offered. The advice is the remedy on offer with the least estimated time, and
  the reason given against a remedy is true. If the patch is off the chart, that's the reason given
  against dropping.
- The repair that's shown is the one that she chose. **One that's ruled out is shown only if it's a
  drop that's saved as overruled.** That only "Drop anyway" saves it so, and that leaving forgets it,
  is only tested.
- **No repair is shown while her count is text that wasn't read as one.** Reading it is only tested.
- Moving between steps never changes her choice. Changing an answer, the pin, the rows or the count
  ends the repair.

### The steps

These hold for "Drop anyway" too.

- **After the repair, the needle holds exactly the chart's number of stitches,** and no loop is left
  on a pin or a spare needle. What's proved is the sum: her count, less what the steps take off, plus
  what they put on.
- **The steps come in a workable order,** and by that sum none takes more loops than she has. The
  lifeline goes in before anything is unraveled, and comes out at the last step. The markers come off
  only after the top row is reworked.
- Dropping and unraveling redo each row once, from the mistake's up to the needle's, with the chart's
  own stitches and yarns.
- **When dropping, the markers enclose just the top of the patch,** and all that's between them is
  let down. Each reworked row goes into the loops that the chart has below it. She's told to pin just
  the loops that she'll take back, on the same sides.
- **No drop to a missing hole has her pin a loop.**

### Finding the stitch

- A stitch is ruled out only by an answer that doesn't fit it, and no answer on offer rules out every
  stitch. The remedies are for the one stitch that's left, and go by how she says it looks and what
  she counted.
- **She can report a ladder or an extra column at any stitch.** It explains a count that's one short
  or one over.
- She can report a wrong color at a plain knit whenever its own row, or a knitted row next to it, has
  another yarn.
- She can report either a stray bump or a missing one at any stitch but a yarn over.
- A stitch is in an area of the chart if, and only if, one of its loops is.
- The rest of which answers fit which stitches is only tested. So is that true answers lead to the
  stitch that's really wrong.

### Her own pattern

- **It's accepted only if each row uses exactly the stitches on the needle,** and it has 1 to 200 rows
  of at most 250 stitches.
- The chart has the stitches and yarns that were read from it, in order, and the directions have a
  term for each. That her text is read correctly, with each row on its proper side, is only tested.
  So is that a good pattern is accepted.
- Reading it always comes to an end, and no text can crash the reading of a single line.
- A refused pattern changes nothing that's saved, and an accepted one starts afresh. Starting over,
  a sample and an example all keep it.

### Where the proofs stop

- **They're about the chart, and not her real knitting.** If a mistake added or lost a stitch, the rows
  above it can't quite match the chart. So it isn't proved that the markers go round the right
  stitches there, or that the loops she's told to pin come free.
- If she gives no count, it's taken to be what the mistake would leave.
- They end at the list of steps, and don't reach its words, its pictures or the page's buttons.
- They take as given how many loops each kind of stitch takes and makes, and what each kind of step
  does with its loops.
- They don't rule out a crash, as from an overflow on a chart far larger than these. That the faulty
  stitch is on the chart is checked as the page runs.

### What's tested

These are only tested. "Everywhere" is at every stitch of both samples, with any number of rows
knitted. It's also at every stitch of generated patterns, flat and in the round, of up to 8 rows of
16 stitches. The models of directions and of dropping run on those too, and on overruled drops.

- A generated pattern is accepted if, and only if, a slow model of a knitter can work it a term at a
  time. Unraveling then gives her the same stitches, order, yarns and sides. With scraps typed into
  it, it's accepted or one of its lines is quoted. With "round" for some of its rows, it has the same
  chart if it's in the round, and the first such line is quoted if it's flat.
- The rows that the page gives for unraveling a sample are a pattern with that sample's very chart.
- A pattern of 200 rows of 250 can be questioned, zoomed and tapped on a phone's screen. On a desktop
  computer it takes under a second to open, and about a fifth of one for a press, even while dropping
  all 250 columns. That was timed by hand, and not on a phone.
- Every path of answers ends at one stitch and loses none on the way. That's tried everywhere.
- True answers end on the stitch that's really wrong, for every look. That's tried everywhere that
  the mistake can happen, as "What it assumes" has it. The tests work that out from how each stitch
  is made, and not from the program's table. They take a sample's word for how far a motif reaches,
  which has to be the same on the left as on the right.
- A tap on a letter does what its choice does, along whole paths of answers, and a quick run of taps
  does what its first does alone. Those are tried with a mouse and with a simulated finger.
- The words say what the steps do. A reader with its own glossary knits each row of an unraveling
  from the side that's named, changing yarn only when it's told to, and has to get that line of the
  chart's text, color for color. It reads the markers, pins and rows for dropping down to every stitch
  too, from the lowest needle, the highest where it's on offer, and the top if she has to overrule it
  there. Each abbreviation has to be explained.
- Dropping reworks each row with that row's own yarn, and leaves no strand hanging. That's tried at
  every stitch, made in each yarn that's to hand, from the last two of those needles.
- Letting down tells her of the long loops at the edge if, and only if, the knitting is flat and the
  patch includes the first or last stitch of a row. That's tried at every stitch too.
- Any repair, done just as its words say, ends with the chart's number of stitches on one needle and
  no marker, pin or lifeline in. When dropping, "Back on the needle" has her take off both markers and
  slip back the stitches that she moved. When unraveling, she counts the row before she threads its
  lifeline, so none is left in if she goes to a lower mistake. That's tried on generated mistakes,
  with a model of a knitter who only reads the words.
- One press on "Show me" starts that remedy with the count that's in the field, and Tab from the
  field goes to the first remedy. That's tried with right, wrong and blank counts.
- Text that isn't a count is asked for again, and leaves nothing advised and no button to press. That's
  tried after a reload, after pinning again and in another tab.
- No single press loses her place partway through a repair. That's tried on every control that Tab
  reaches, in each remedy. "Back", "Next", the slider and the list of steps move her without asking,
  but only to another step of the same repair.
- Reading the samples, the estimates of time, the pictures, and all that the page does when it's
  pressed.

As a check on the claims themselves, dropping is also acted out everywhere that it's on offer or can
be overruled, by a model in which each loop has a name: with the count right, and with a ladder, an
extra column, a missed increase and a missed decrease. Like the proofs, that model takes it that the
loops to be pinned come free.

`stet prove --thorough` checks the proofs, and `stet test --thorough --scripts` runs the tests, which
need Chromium.

## What it assumes

- Both samples are knitted flat, with odd rows on the right side. An edge stitch is dropped like any
  other, with each half of a long loop as one row's strand.
- In the round, no stitch is worked across the start of the round, so no patch crosses it. The
  picture shows the tube cut open there. A cast-on is cream.
- There's one mistake, and the rest follows the chart. If the mistake adds or loses a stitch, that
  difference is carried up inside its patch. If her count says otherwise, only unraveling is offered,
  and its first step has her count the row that she's going back to. If she doesn't count, the
  needle is taken to be out by that one mistake, or empty if that's more than it has.
- "A missing bump" fits a purl, a purl increase or a purl decrease, and "A stray bump" fits every
  other stitch but a yarn over. "A twisted stitch" fits all but a twisted knit. "A broken slant" fits
  any decrease, and "A backward cable" any crossing. None of them changes the count.
- "A missing hole" fits any increase or yarn over, and "A missing decrease" any decrease. Each loop
  below it is taken to have gone on as one loop.
- "Wrong color" fits every stitch of a row that has two or more yarns. In a one-yarn row it fits each
  plain knit, if the row just below or just above has been knitted and has another yarn. A row's own
  yarns are carried across the back of all of it, so the right one is there to rework the stitch with.
- A stitch is near a motif, and on one of its figures, if any of its loops is within the margin that
  the sample gives it.
- "A few columns" is at most six. A wider drop is estimated at the same pace, with no time for easing
  the slack.
- The times are guesses: 20 seconds for a stitch from a loose strand, and 4 for an ordinary one. No
  knitter has tried the directions on real yarn.

## Finding your way in site/src

| For | Read |
|-|-|
| Charts | stitch, chart, notation, piece, samples and charts/ |
| Her own pattern | line, own_pattern and refusal |
| Finding the stitch | mistake, clue and interview |
| The rules above | patch, advice, repair and sequence |
| Words | words, pattern and directions |
| Drawing | layout, ink, knitted, charted, scene, tracing, frame and camera |
| Tapping the picture | taps, zones and picture |
| State | session and state |
| Views | app, editor, picture, mending, questions, verdict, walkthrough and the small ones that they use |

Of Stet's parts, the page uses the look, icons, widgets/dialog and extra/zoomable. It leaves
widgets/tabs, since the two pictures are one drawing with a switch and not two panels, and
extra/undo, since the answers are already a list that's taken back from any point. It leaves
extra/code_view too. That field doesn't wrap a long row on a phone and keeps Tab for indenting, and
the example has no language to color. And it leaves extra/gestures' Taps, which starts afresh at a
third tap, so that a triple tap would move the pin.
