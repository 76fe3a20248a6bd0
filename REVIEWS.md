# Reviews

## 2027-01-08, of a8ce841

I drove the built page in Chromium by mouse, touch and keys, at a desktop's size and a phone's. Places are on the sheet, which is 1200 by 800.

I tried every frame, 18 names, loops, hairpins and crossbars; 480 random steps, with reloads; 40 snips among flips, against my own model of winding and pruning; a full sheet, where nothing took 2 s; two tabs, one of them frozen or brought back by Back; full storage; odd titles, strengths and dates; 62 layouts against my own count; and printing to PDF. I saw no panic, no vine wound the wrong way, no wrong layout, no fault in Flip, and no drawing lost for good.

### Bugs

**1. A tip that starts its sweep on a wire can miss that wire.**

- Input: click Empty, and string a wire from (300, 500) to (900, 500). Drag a shoot from (600, 600) to (600, 499), which is on the wire, since that's 3.2 units thick. Finish growing.
- Right: the shoot takes the wire, as one that ends at (600, 500) or (600, 503) does. SPEC.md says "A tip takes the first support that its sweep touches."
- Seen: it grows on past the wire and dozes, and the page says "1 shoot found nothing to hold."
- The same happens at a wire's end. String (300, 300) to (900, 300) and (600, 700) to (600, 298), which makes a T, and tap a shoot in at (600, 780). The vine dozes above the crossbar, which stays bare. If the upright ends at (600, 300), it takes the crossbar.
- It's in the Hop yard too, with nothing drawn. The leftmost vine lets go of its string 2.2 units from the top wire, and dozes above it. The other seven go along the top.

**2. A stroke that starts near the sheet's top edge moves the sun, and the tool does nothing.**

- Input: on a phone 390 px wide, click Empty, and with Wire, drag a finger from (900, 60) down to (900, 560). That starts on bare paper, well inside the label's rule, and half the sheet away from the sun.
- Right: a wire is strung, as it is from (900, 70). README.md says "drag to string one", and only that you drag the sun to move it.
- Seen: no wire, and the sun jumps from 40 degrees left to 41 right. A tap there with Remove moves the sun too, so a full-grown Border drops its cones and forms others. With a mouse, in a window 1400 px wide, it happens at y = 20 and not at y = 30.

**3. Enter removes a different wire from the one that's shown as going.**

- Input: click Empty, and with the mouse string (600, 700) to (600, 300) and (300, 700) to (300, 300). Press 4, point at (300, 500) so that the left wire turns red, and press Enter.
- Right: the red wire goes, or nothing does. The help says that Enter uses the tool, and the red is how the page says what the tool will take.
- Seen: the wire at x = 600 goes, though nothing marked it, and the red one stays. Undo brings it back.

### For the owner to decide

- **Should vines turn back when their top wire is taken down?** Grow the Hop yard, and Remove at (345, 145). Three vines take hold of their own strings again, just where they had let go, and wind all the way down over themselves. README.md allows winding down from a wire's top. But a vine that reaches a bare top by itself dozes there.
- **Should the preview warn of pale words?** With Amber and "Leave out the paper", the words are cream on a white page, and can hardly be read. It warns only of small ones.
- **Should an impossible date stop Print?** Type 02/31/2027 in Bottled, and click Print labels. A notice says that it's invalid, but every label says "Bottled 3 Feb 2027", and Print is enabled. A bad strength shows on no label, and disables it.
- **Which of two vines in one place should Snip cut?** Vines on one wire can lie exactly on top of each other, as in 4 of my 40 snips in the Hop yard. Snip then cuts the older, even where it's the one behind.
- **Should a frame bring the sun back after a flip?** Flip an Arch and click Wreath, and the sun stays on the right. The ticket says that a later frame "comes the usual way round".
- **Should cones stay in later shade?** Grow a vine up x = 600, and then one up x = 500, and 6 of the 10 bunches are in shade. README.md gives that as a limit.
