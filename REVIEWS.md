# Reviews

## 2027-01-08, of a8ce841

I drove the built page in Chromium by mouse, touch and keys, at a desktop's size and a phone's. Places are on the sheet, which is 1200 by 800.

I tried every frame, 18 names, loops, hairpins and crossbars; 480 random steps, with reloads; 40 snips among flips, against my own model of winding and pruning; a full sheet, where nothing took 2 s; two tabs, one of them frozen or brought back by Back; full storage; odd titles, strengths and dates; 62 layouts against my own count; and printing to PDF. I saw no panic, no vine wound the wrong way, no wrong layout, no fault in Flip, and no drawing lost for good.

### Bugs

**1. A tip that starts its sweep on a wire can miss that wire.**

- Input: click Empty, and string a wire from (300, 500) to (900, 500). Drag a shoot from (600, 600) to (600, 499), which is on the wire, since that's 3.2 units thick. Finish growing.
- Right: the shoot takes the wire, as one that ends at (600, 500) or (600, 503) does. SPEC.md says "A tip takes the first support that its sweep touches."
- Seen: it grows on past the wire and dozes, and the page says "1 shoot found nothing to hold."
- The same happens at a wire's end. String (300, 300) to (900, 300) and (600, 700) to (600, 298), which makes a T, and tap a shoot in at (600, 780). The vine dozes above the crossbar, which stays bare. If the upright ends at (600, 300), it takes the crossbar.
- It's in the Hop yard too, with nothing drawn. The leftmost vine lets go of its string 2.2 units from the top wire, and dozes above it. The other seven go along the top.

**2. A stroke that starts near the sheet's top edge moves the sun, and the tool does nothing.**

- Input: on a phone 390 px wide, click Empty, and with Wire, drag a finger from (900, 60) down to (900, 560). That starts on bare paper, well inside the label's rule, and half the sheet away from the sun.
- Right: a wire is strung, as it is from (900, 70). README.md says "drag to string one", and only that you drag the sun to move it.
- Seen: no wire, and the sun jumps from 40 degrees left to 41 right. A tap there with Remove moves the sun too, so a full-grown Border drops its cones and forms others. With a mouse, in a window 1400 px wide, it happens at y = 20 and not at y = 30.

**3. Enter removes a different wire from the one that's shown as going.**

- Input: click Empty, and with the mouse string (600, 700) to (600, 300) and (300, 700) to (300, 300). Press 4, point at (300, 500) so that the left wire turns red, and press Enter.
- Right: the red wire goes, or nothing does. The help says that Enter uses the tool, and the red is how the page says what the tool will take.
- Seen: the wire at x = 600 goes, though nothing marked it, and the red one stays. Undo brings it back.

### For the owner to decide

- **Should vines turn back when their top wire is taken down?** Grow the Hop yard, and Remove at (345, 145). Three vines take hold of their own strings again, just where they had let go, and wind all the way down over themselves. README.md allows winding down from a wire's top. But a vine that reaches a bare top by itself dozes there.
- **Should the preview warn of pale words?** With Amber and "Leave out the paper", the words are cream on a white page, and can hardly be read. It warns only of small ones.
- **Should an impossible date stop Print?** Type 02/31/2027 in Bottled, and click Print labels. A notice says that it's invalid, but every label says "Bottled 3 Feb 2027", and Print is enabled. A bad strength shows on no label, and disables it.
- **Which of two vines in one place should Snip cut?** Vines on one wire can lie exactly on top of each other, as in 4 of my 40 snips in the Hop yard. Snip then cuts the older, even where it's the one behind.
- **Should a frame bring the sun back after a flip?** Flip an Arch and click Wreath, and the sun stays on the right. The ticket says that a later frame "comes the usual way round".
- **Should cones stay in later shade?** Grow a vine up x = 600, and then one up x = 500, and 6 of the 10 bunches are in shade. README.md gives that as a limit.

## 2027-01-08, of 5482eef

A second look at the same code, where the review above didn't go. I drove the built page in Chromium, in a window 1400 by 1000 unless I say otherwise.

I tried double clicks and held keys on the dialogs' buttons; the keys behind the question and the help, and with each setting in focus; about 190 names, with every letter at several sizes; the PNG against the SVG, by eye, on three papers; control characters and emoji in a title; clearing and retyping a date; the preview's picture as its width changed, and as its paper did while its tab was hidden; blocked storage; seven window sizes; and one wire or one shoot as long as the sheet allows, 130 shoots, and a PDF of 200 labels of 190 mm. I saw no panic, no letter left bare, no broken SVG and no stale preview. The slowest step took about 3 s.

### Bugs

**4. A double click on "Keep it", "Replace" or the preview's Close also uses the tool on the sheet behind.**

- Input: click Empty, string a wire from (200, 560) to (1000, 560), tap a shoot in at (250, 620), and finish growing. Click Remove, then Arch, and double-click "Keep it", which lies over (497, 556).
- Right: the drawing stays as it was, as it does after a single click. Keeping it is what was asked for, and nobody aimed at the wire.
- Seen: the wire goes, with the vine on it. "1 wire · 1 vine · 39 leaves · 10 cones" becomes "1 vine · 2 leaves", and that's saved. Undo brings it back, but only until a reload. It's the same with 60, 120 or 300 ms between the clicks.
- On a first visit, finish growing, click Shoot and Print labels, and double-click Close. There's now a seventh vine, though README.md says "Previewing and printing never change the garden." With Shoot, a double click on "Replace" plants a fifth vine in the new Arch, and makes it worked.

**5. A tip's bud can sweep over a wire, and doze right across it, without taking it.**

- Input: click Empty, string a wire from (400, 390) to (700, 260), tap a shoot in at (600, 700), and finish growing.
- Right: the shoot takes the wire. SPEC.md says "A tip takes the first support that its sweep touches", and the bud is what anyone sees as the tip.
- Seen: it dozes with its bud lying across the whole thickness of the wire, near (583, 311). The page says "1 shoot found nothing to hold. String a wire close to the tip." The saved garden stays that way.
- This is at the far end of the sweep, where bug 1 is at its start. README.md leaves "how near counts as touching" to tests.

**6. A saved SVG shows growth that's off the sheet.** This is a small one.

- Input: click Empty, string a wire from (700, 400) to (1190, 400), tap a shoot in at (720, 460), and finish growing. Save SVG, and open the file in a window 1600 by 800.
- Right: the picture ends at the paper's edge, as the sheet does. It's meant to be the same label.
- Seen: the vine's tip and bud stick out 14 units past the paper, onto the white beside it.

### For the owner to decide

- **Should the page say when the sheet fills up during growth?** Tap 130 shoots in along y = 780, finish growing, string a wire from (30, 420) to (1170, 420), and finish again. Every vine stops within half a turn of taking hold, and the page says only "Full grown". Pulling up 30 of them restarts none of the rest. README.md gives that as a limit.
- **Should a snip thin the stem that's left?** Grow a vine from (600, 760) up a wire from (600, 700) to (600, 200), and snip at (600, 500). The stump's top goes from 3.7 units thick to 1.8 at once, and it's thinner for over 200 units below. SPEC.md says that pruning removes the growth beyond the cut "and nothing else".
- **Should "Leave out the paper" be kept through a reload?** The paper and the preview's settings are, but this comes back unticked. So the rest of a batch, printed another day, gets its background.
- **Does the toolbar have to fit a phone 320 px wide?** There, the Remove button runs 5 px off the screen and the page scrolls sideways, though it can still be read and pressed. It fits at 330.
