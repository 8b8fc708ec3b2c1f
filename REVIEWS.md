# Reviews

## 2027-01-09, at a34179d

One bug was found. Below, a slash with a space on each side stands for a new line.

### What was tried

All of this was on the page itself, in Chromium. Nothing was tried on real yarn or a real phone.

- 774 random mistakes in random patterns, flat and in the round, against a separate model of the
  chart. The pinned stitch, the patch, the buttons on offer, the markers, the pins, each row's
  stitches and the last count all agreed, for 56 overruled drops too.
- The ticket's cases 5 to 7, odd and repeated lines in a pattern, huge numbers and odd counts.
- Double presses, a reload and a second tab during a repair, a resized window, and a phone's screen.
- Patterns from one stitch up to 200 rows of 250. No press on the largest took over 0.3 s.

### Bug: the advised drop can't be done if a missed increase has a decrease above it

**Input.** On the sweater front with all 50 rows, answer "Lace diamonds", "A missing hole", "The upper
right diamond", "Where it widens", "Row 43" and "Stitch 13". Count 46, as the page expects.

**What it did.** It advises "Drop down to it", at about 5 min. Step 1 says "The markers meet", so no
stitch comes off the needle. Step 2 says "Spread the gap open", and has her pin 2 loops at row 49, 1
at row 47 and 1 at row 45. It shows 46 on the needle and 4 held aside. Steps 6, 8 and 10 work those
loops into a k2tog, a k2tog and a cdd, and the last step says that she has 47.

**The right answer** is steps that she can follow, or else that dropping is ruled out. A loop comes
free only when the stitch that's worked through it is undone. However she worked those decreases
without the yarn over, they're under stitches that stay on her needle. So the four loops never come
free, and at step 6 she has one loop for a k2tog. SPEC.md has the repair end on the chart's count, and
README.md called it proved that the steps can be followed.

**A small case.** "Cast on 7 / Row 1: k3, yo, k4 / Row 2: p to end / Row 3: k3, k2tog, k3 / Row 4: p to
end", with "A missing hole". Her row 2 has 7 loops, and all 7 hang under the 6 stitches on her needle.
The advised drop lets down none of the 6, but says "As you undo row 3, pin 1 loop on the left."

**How often.** On the front with all 50 rows, 46 of the 72 increases and yarn overs get a drop that
lets down nothing and pins something. It's the advice for 42 of them.

### For the owner to decide

1. **Should a count be kept once its repair is finished?** In the plait example, count 33, drop anyway
   and go to the last step, which leaves 34. Press "Remedies", and pin a "Wrong color" at row 11,
   stitch 12. The field still has 33, so the page says that "something else has gone wrong too", rules
   out covering and advises an hour of unraveling. "Find another mistake" does clear the count.
2. **Should a count that can't be read be taken as right?** In the alpaca example, where the chart has
   47, type "46 sts". The field turns red, but covering is still advised, and ends with "Your needle
   now holds 47 stitches". With "46", only unraveling would be offered.
3. **Should a drop of whole rows have its own words?** In the ticket's case 7, the upper rounds come
   out as one length of yarn, and so do rows 5 and 6 in case 6. The steps still say that each row leaves
   a loose strand, and have her work "the lowest loose strand" from right to left.
4. **Does "Rows knitted" need more than a slider?** For 200 rows on a phone 390 pixels wide, it's 91
   pixels long, and each pixel is over two rows. Dragging down also jumps from 99 to below 90. If
   she settles for a row nearby, the steps are for the wrong needle.
5. **Should "Round" under a flat cast-on be refused?** "Cast on 8 / Rounds 1-4: k to end" is accepted
   as flat garter stitch, without a word. A ladder in round 2 of her stockinette is reworked with purls.
6. **Should an edit outlast a look at a sample?** Press "Edit pattern", type, choose "Sweater front"
   and come back. What she typed is gone, without asking. README.md only warns of a reload.
7. **Should "Drop anyway" be there when the count rules dropping out?** This is README.md's open
   question. For "A missing hole" at the front's row 27, stitches 25–27, the count is just what the page
   expects. The card still has no button, which leaves 1 h 25 min of unraveling.

## 2027-01-09, at 892fb8a

A second review, of what the first left out. Two bugs were found, both in tapping the picture. The
first review's bug and questions are still open.

### What was tried

All of this was on the released page, in Chromium, with a mouse and with a simulated touch screen.

- The picture: 200 single taps on the two charts, dragging, pinching, the zoom buttons, double taps,
  and tapping the letters. Only the last two went wrong.
- Storage that's full or blocked, where the page says so and carries on. A saved session that's cut
  short, where it starts afresh and sets the old text aside.
- 3,500 random presses, counts and changes of rows, with reloads, on both samples and three odd
  patterns. Nothing crashed, and a reload came back to the same place.
- Random stitches and yarns in 200 rounds of 250, which is 518 KB of text. No press took over 0.5 s.
- Starting a repair by keyboard alone, dark mode, a phone on its side, and one 320 pixels wide.

### Bug: tapping a choice's letter in the picture pins a stitch that isn't that choice

**Input.** On the sweater front, answer "Alpacas", "Wrong color", "The far right alpaca", "Level with
its neck", "Cream" and "Row 19". The choices are "A Stitch 9" and "B Stitch 10", and the picture has
the same round A and B. Tap the A in the picture.

**What it did.** It pins row 20, stitch 9, and advises covering that stitch, which isn't wrong. Her
answers about the place are gone, "Row 19" among them, and nothing says that they disagreed.

**The right answer** is row 19, stitch 9, or else nothing. The page invites her to tap the picture, and
has just told her that A means that stitch.

**Other questions.** Answer "Rope cables", "A ladder", "The right cable" and "The second twist". The E
for "Row 34" goes straight to the remedies for stitch 6, which she never chose. After the answer
"Row 34", all three letters pin a stitch in row 35. After "Rope cables" and "A backward cable", the A
for "The left cable" pins row 38, stitch 44, and forgets the backward cable.

### Bug: a double click or a double tap pins a different stitch from the one that she pointed at

**Input.** On a fresh page, 1300 by 850, double-click row 19, stitch 30, with 0.15 s between the clicks
and without moving the mouse. That's also the picture's gesture for zooming in.

**What it did.** The first click pins that stitch, and the second pins row 17, stitch 31, or row 18,
stitch 30. "Wrong color" then advises covering the wrong stitch. Row 8, stitch 45 became row 4, stitch
48, and the cable at row 35, stitches 7–10 became row 36, stitch 7.

**The right answer** is the stitch that she pointed at, or a zoom that pins nothing.

**How often.** On a fresh page, with 0.08 to 0.25 s between them, 9 of 9 double clicks and 7 of 9
double taps ended on another stitch. It happens with reduced motion too.

### For the owner to decide

1. **Should a missed increase under a cable be dropped to?** This is the gap behind the first review's
   bug, but with no decrease, so mend them together. Take "Cast on 7 / Row 1: k3, yo, k4 / Row 2: p to
   end / Row 3: k2, 2/2 RC, k to end / Row 4: p to end", with "A missing hole". She can work every later
   row as it's written, so her crossing is stitches 3–6. Dropping is offered, and its markers enclose
   only stitches 3–5. That's from counting loops, and not from real yarn.
2. **Should a wrong color be dropped to when the right yarn may not be there?** In "Cast on 8 / Row 1:
   k3, k1 red, k4 / Row 2: p8", she forgets the one red stitch, and so never joins the red. Dropping is
   advised over covering. Only at step 4, with the stitch let down, is she told to use a red float
   "which runs behind this row". It's the same for a stripe that's begun one stitch late. README.md
   assumes the float, but the page never has her look for it.
3. **Should "As charted" show her mistake?** In "A cable that twists backward", it draws a left cross at
   row 35, beside the words "the chart has a right cross". In the alpaca example it draws a red box
   where the chart has cream. A test expects this, but she can't check the pinned stitch against the
   chart there.
4. **Should "Rows knitted" outlast a look at an example?** Set it to 12 on her own pattern of 30 rows,
   try an example and come back. It's 30 again. Where the rows are all as wide, her count still agrees,
   so nothing warns her that the steps are for the wrong needle. On a phone 320 pixels wide, the
   slider's number is also partly off the screen.
