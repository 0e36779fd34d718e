# Reviews

Bugs 1 to 4 below have been mended, and so has question 6. The owner wants no change to the page for
the other questions. README.md says what holds today.

## 2027-01-09, at 09275c1

A second look at the same code, for what the review below didn't try. It found two more bugs, and
that review's two are still open. Each case starts from a new design with the default job, and was
seen on the built page in Chromium. Touch was emulated. Rows and columns count from 0, at top left.

### Bugs

**3. When the page is scrolled, the grid jumps during the first stroke on an empty grid, and the
wrong cells are painted.**

- *Input:* In a window of 1024 × 768, press Clear and choose Box. Scroll down 100 px, which brings
  the whole grid into view. Drag from column 8, row 4 to where column 23, row 19 was as you pressed.
- *Right answer:* A box of 16 × 16 cells, or 32 × 32 mm, which "Bends too far" at 2.14 mm. That's
  what the same drag gives when the page isn't scrolled. The grid should stay still under a stroke.
- *What it did:* As the button went down, the page scrolled itself another 208 px. The box came out
  16 × 27 cells, or 32 × 54 mm, and "Within limits". With the brush, a click that slips by one pixel
  paints a line of 12 cells, and a level stroke of 10 cells paints an L of 21.
- It happens with touch too. Scrolled by 160 px, that box is 16 × 19 on a phone (390 × 800), and
  16 × 28 on a tablet (820 × 1180).
- The grid also jumps when a stroke erases the last of the metal, even in a wide window. At
  1920 × 950, scroll to the bottom, choose Box and Erase, and drag over the Bar from column 6, row 2
  to column 25, row 29. The page jumps to the top in mid-stroke, and 80 cells are left. Unscrolled,
  none is.
- The wrong shape is in plain sight, and Undo takes it back. Strokes that began and ended with metal
  on the grid didn't move it, at any of ten window sizes.

**4. A refusal stays on the page after the entry has been put right.** This one is cosmetic.

- *Input:* Enter 0 for Length, which is refused, and the field goes back to 400. Without leaving it,
  type 400 over that, and press Enter and Tab. Or enter 0 for Target weight, and move the slider.
- *Right answer:* The message goes, as it does if you enter 300, since nothing is being refused.
- *What it did:* "Length has to be from 1 to 20,000 mm" stays in red under a field that reads 400.
  The target's message stays under its empty field, even through Remove and picking another shape.

### For the owner to decide

5. **Should shear be checked straight across a slanted web?** README.md checks lines along the
   cells' edges, and a zigzag is up to 41% longer than the straight line. Cut the Angle anywhere at
   50 mm and 15,000 N, and press Remove. It's "Within limits" with 59.0 MPa of shear, where 63.5 is
   allowed. But its web has a neck from the top left corner of column 10, row 16 to that of column
   12, row 17. That's counted as 6 mm and is 4.5 mm across, so a separate VQ/It gives 79 MPa. The Zed
   shows 61.7 and has 73. Both get the hint about short arms, and no longer arm that was tried
   went over.
6. **Should Remove go ahead when its click has an entry refused?** On the Bar, type 1,500 for End
   load, with a comma as the page writes its own numbers, and click Remove. A notice says that it
   could be two numbers, the field goes back to 600, and the same click removes 220 cells and shows
   "Within limits". At 1,500 N, that arm would deflect 2.44 mm against a limit of 1.
7. **Should a suggestion be able to take the metal past yield?** On the Bar, choose 7075 with 6,000 N
   and limits of 400 MPa and 10 mm, and then change to Stainless 304, which yields at 215 MPa. The
   cut takes it from 195 to 345 MPa, and it's "Within limits". The only warning is the red line
   among the fields, "It bends for good at 215 MPa, under your limit."
8. **Should a second tab be able to replace the drawing for good?** Paint something, open the page
   in another tab, pick the Tube there, and close that tab. The first tab now has the Tube, with
   Undo disabled, and the drawing is gone. README.md says that tabs share one design, but the page
   doesn't, and it can't open a DXF that it saved.

### What was tried, and held

- About 780 large, awkward sections (spirals, combs, lattices, slit rings and slanted webs), with
  cells from 0.01 to 50 mm and limits as tight as 1% over the arm's own figures. None panicked, and
  each of about 650 cuts left one piece, within limits, with its kept cells. The stiffness that's
  shown for a push straight down matched a separate model.
- The slowest plan took 5 s, where README.md says about two, but for an unlikely job: the whole grid
  less a corner cell, hollowed with a 2 mm cutter and wall, in mild steel at 4 mm and 1,200 N, with
  limits of 0.770145 MPa and 0.001 mm.
- About 480 random steps of boxes by mouse and keyboard, Keep, Move, Turn, Mirror, Remove, Undo and
  Redo, against a model of the drawing, its kept cells and its original.
- Every stock shape pushed into two corners of the grid, which changed no figure, and mirrored and
  turned over. None of that changed the size of its cut, by either method.
- The job's fields with commas, fractions and units in English, German and French, the largest and
  smallest figures in both units, and typing a material's name, which sets off no shortcut.
- A tab brought back by Back, or woken from being frozen, after another tab had drawn, and a change
  of units in one tab while a length was being typed in another.

## 2027-01-09, at 29e8c71

Two bugs, both small. Neither loses work or lets an unsafe cut through. Each case starts from a new
design with the default job, and was seen on the built page in Chromium.

### Bugs

**1. In inch units, an arm that's exactly at its stress limit can be called "Overstressed".**

- *Input:* Clear the grid, and paint a box 8 cells square. Choose Inch. Enter Cell size 0.125,
  Length 10, End load 250, Stress limit 15 and Deflection limit 0.25.
- *Right answer:* "Within limits". It's a 1 in square bar, so its stress is 6 × 250 × 10 ÷ 1³, or
  exactly 15 ksi. README.md says that an arm that's exactly at a limit passes, and calls that proved.
- *What it did:* It says "Overstressed" and "The arm is already over a limit", beside "15.0 ksi" and
  "100% of your limit". No cell is marked as over. The pairs 300 lbf and 18 ksi, 350 and 21, and 400
  and 24 fail too, while 200 and 12, and 450 and 27, pass. So does a metric arm exactly at its limit.

**2. On a touch screen, moving the slider doesn't empty a target that's just been typed, and the
target then overrides the slider.**

- *Input:* On the Bar, at 390 × 800 with touch, tap Target weight and type 1.4, without Enter. Drag
  the slider to its 43rd position with a finger, and then tap "Remove 172 cells".
- *Right answer:* The field empties, and the tap removes the 172 hatched cells. The ticket and
  README.md say that moving the slider empties the field, and a drag with a mouse does so.
- *What it did:* After the drag, the field still reads 1.4, with 172 cells hatched, and the line says
  "Enter a weight to hatch just enough to meet it." The tap removes nothing. The slider jumps to its
  15th position, with 60 hatched, and 1.4 is saved as the target.
- With a mouse, type 1.4 without Enter, and click the middle of the slider's track without dragging.
  The click is ignored, leaving 1.4 and 60 cells. After Enter, the same click empties the field and
  hatches 112.

### For the owner to decide

README.md names each of these gaps. The page's figures were seen, and the others are worked by hand.

1. **Should a suggestion be able to buckle or twist past the limit?** On the Bar, use 1 mm cells,
   60 N and a 10 mm deflection limit, and cut anywhere with a 1 mm cutter and wall. That leaves a
   blade 2 mm thick that's "Within limits", but would buckle sideways at about 45 N. The Channel, cut
   anywhere with the default job, shows 0.992 mm. A load at its balance point would also twist it by
   roughly 1°, and add about 0.25 mm. The only warning is the footnote that every arm gets.
2. **Should the arm's own weight count?** Hollow the Bar at 1,500 mm and 20 N, with a 1.2 mm limit.
   It shows 1.20 mm and "Within limits". Its own 4.08 kg adds 0.9 mm, so it sags 75% past the limit.
3. **Should a target be called out of reach when a cut that fits the cutter meets it?** On the Angle,
   cut anywhere with a target of 0.7 kg. The 4 mm cutter meets it. With the 2 mm cutter, which fits
   that same cut, the page says "Even the largest cut leaves the arm 0.237 kg over the target." With
   no target, they take 196 and 103 cells. A strip 3 cells wide and 28 deep, at 100 N with a 6 mm
   wall, gets no cut from the 2 mm cutter and 24 cells from the 4 mm one. The page's advice never
   suggests a larger cutter.
4. **Is a whole step close enough to a target?** With the 12 mm cutter, a target of 1.65 kg takes 36
   of the Bar's cells, where 3 would make the weight. On the Round, cut anywhere, that cutter's first
   step is 72 cells.

The owner has already accepted that bending and shear are checked separately. For the record, the
Bar, cut anywhere at 100 mm and 9,000 N, comes to about 120 MPa combined at the top of its web,
against a limit of 110. A section that's one row deep shows no shear, but that matters only for an
arm that's shorter than half a cell.

### What was tried, and held

- About 1,000 generated designs up to the whole grid, with holes, slots, kept cells and every
  material, cutter and wall, against a separate model. That checked the figures, the verdict, the
  safety, cutter and wall of the largest cut and of a target's cut, and that a target takes no step
  too many. None panicked. The slowest plan took about 2 s, on a whole grid with two slots.
- Forty downloaded DXF files of random shapes, in both units, turned back into cells.
- Targets at the ends of their range, with commas, exponents, units and words, in a German browser,
  across a change of units, and left by Enter, Tab, a click or a tap.
- A double click, a double tap and a held Enter on Remove, Undo after Remove and Clear, shortcuts
  inside fields, a stroke off the grid, two tabs, and full storage, of which the page warns.
