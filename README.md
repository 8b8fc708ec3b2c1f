# Stitch Rescue

A troubleshooter for a knitter who has spotted a mistake many rows below her needle. It pins the
stitch on a sample chart, follows it up through cables, increases and decreases, and takes her
through the quickest repair, with a picture of the knitting at every step.

It runs in the browser, with no server. It's written in Stet, whose pages are experimental, and has
only been tried in Chromium.

## Using it

    stet run --watch    # serves it at http://127.0.0.1:8080
    stet release        # writes the site to site/dist

1. Choose the sweater front or the sleeve, and slide **Rows knitted** to the row on your needle.
2. Say which motif the mistake is near and what it looks like, until one stitch is left. Or tap it
   in the picture, or try one of the examples.
3. Count the stitches on your needle, and choose a remedy: cover it, drop down to it, or unravel
   whole rows.
4. Follow the steps. The browser remembers your place.

## The rules that it keeps

These are proved, for any chart whose rows fit together.

- **The patch includes every later stitch that's worked through the faulty one,** directly or
  through others.
- **It's the smallest such patch** that has no gaps in a row. So a yarn over is undone if it lies
  between two undone stitches. A cable's whole crossing counts as one stitch.
- **After the repair, the needle holds exactly the chart's number of stitches,** and no loop is left
  on a pin or a spare needle. That's proved by adding up what each step takes off and puts on,
  starting from her count. Each reworked row uses just as many loops as are waiting for it. A repair
  that puts in markers and moves stitches to her other needle has a step that undoes both. That
  step's place in the order, and its words, are only tested.
- **Covering is offered only for a color mistake,** and only if the needle's count is right. Nothing
  that's been saved can start a remedy that isn't on offer.
- **A ladder can start at any stitch,** including a crossing, an increase, a decrease or a yarn over.
  It explains a needle that's one stitch short, and that stitch is missing from its patch.
- Unraveling is always on offer, and the advice is the remedy on offer with the least estimated time.
- A stitch is ruled out only by an answer that doesn't fit it, and no answer on offer rules out all
  the stitches.

The proofs take as given how many loops each kind of stitch takes and makes. Some say nothing of a
call whose arithmetic overflows, which would need a chart far larger than these.

These are only tested.

- Every path of answers ends at one stitch and loses none on the way. Every path is tried, at
  several heights of the needle.
- True answers about a stray bump or a ladder end on the stitch that's really wrong. That's tried on
  both samples at the same heights, with a bump at every knit stitch and a ladder at every stitch.
- Any repair, done just as its words say, ends with the chart's number of stitches on one needle and
  no marker in. When dropping, "Back on the needle" has her take off both markers and slip back the
  stitches that she moved. That's tried on generated mistakes, with a model of a knitter who only
  reads the words.
- Dropping puts each loop back in its own place, and not just the right number of them. That's tried
  for every stitch of both samples that can be dropped down to, with all of the rows knitted, with
  and without a ladder, against a model in which each loop has a name.
- Reading the samples, where each look but a ladder fits and what it does to the count, and when
  covering and dropping are on offer.
- The words of the directions, the pictures, and all that the page does when it's pressed.

`stet prove --thorough` checks the proofs, and `stet test --thorough --scripts` runs the tests, which
need Chromium.

## What it assumes

- Both samples are knitted flat, with odd rows on the right side.
- There's one mistake, and the rest follows the chart. If the mistake adds or loses a stitch, that
  difference is carried up inside its patch. If her count says otherwise, only unraveling is offered,
  and its first step has her count the row that she's going back to. If she doesn't count, the
  needle is taken to be out by that one mistake.
- "A stray bump" fits a knit stitch, plain or twisted, and leaves the count as it is. A purl worked in
  place of an increase, a decrease or a crossing has to be reported by another look.
- A stitch is near a motif if its rightmost loop is within the margin that the sample gives it.
- "A few columns" is at most six.
- The times are guesses: 20 seconds for a stitch from a loose strand, and 4 for an ordinary one. No
  knitter has tried the directions on real yarn.

## Finding your way in site/src

| For | Read |
|-|-|
| Charts | stitch, chart, notation, piece, samples and charts/ |
| Finding the stitch | mistake, clue and interview |
| The rules above | patch, advice and repair |
| Words | words, pattern and directions |
| Drawing | layout, ink, knitted, charted, scene, tracing, frame and camera |
| State | session and state |
| Views | app, picture, mending, questions, verdict, walkthrough and the small ones that they use |

Of Stet's parts, the page uses the look, icons and extra/zoomable. It leaves widgets/tabs, since the
two pictures are one drawing with a switch and not two panels, and extra/undo, since the answers are
already a list that's taken back from any point.
