# Reviews

## 2027-01-09, at 29e8c71

Two bugs, both small. Neither loses work or lets an unsafe cut through. Each case starts from a new
design with the default job, and was seen on the built page in Chromium.

### Bugs

**1. In inch units, an arm that's exactly at its stress limit can be called "Overstressed".**

- *Input:* Clear the grid, and paint a box 8 cells square. Choose Inch. Enter Cell size 0.125,
  Length 10, End load 250, Stress limit 15 and Deflection limit 0.25.
- *Right answer:* "Within limits". It's a 1 in square bar, so its stress is 6 × 250 × 10 ÷ 1³, or
  exactly 15 ksi. README.md says that an arm that's exactly at a limit passes, and calls that proved.
- *What it did:* It says "Overstressed" and "The arm is already over a limit", beside "15.0 ksi" and
  "100% of your limit". No cell is marked as over. The pairs 300 lbf and 18 ksi, 350 and 21, and 400
  and 24 fail too, while 200 and 12, and 450 and 27, pass. So does a metric arm exactly at its limit.

**2. On a touch screen, moving the slider doesn't empty a target that's just been typed, and the
target then overrides the slider.**

- *Input:* On the Bar, at 390 × 800 with touch, tap Target weight and type 1.4, without Enter. Drag
  the slider to its 43rd position with a finger, and then tap "Remove 172 cells".
- *Right answer:* The field empties, and the tap removes the 172 hatched cells. The ticket and
  README.md say that moving the slider empties the field, and a drag with a mouse does so.
- *What it did:* After the drag, the field still reads 1.4, with 172 cells hatched, and the line says
  "Enter a weight to hatch just enough to meet it." The tap removes nothing. The slider jumps to its
  15th position, with 60 hatched, and 1.4 is saved as the target.
- With a mouse, type 1.4 without Enter, and click the middle of the slider's track without dragging.
  The click is ignored, leaving 1.4 and 60 cells. After Enter, the same click empties the field and
  hatches 112.

### For the owner to decide

README.md names each of these gaps. The page's figures were seen, and the others are worked by hand.

1. **Should a suggestion be able to buckle or twist past the limit?** On the Bar, use 1 mm cells,
   60 N and a 10 mm deflection limit, and cut anywhere with a 1 mm cutter and wall. That leaves a
   blade 2 mm thick that's "Within limits", but would buckle sideways at about 45 N. The Channel, cut
   anywhere with the default job, shows 0.992 mm. A load at its balance point would also twist it by
   roughly 1°, and add about 0.25 mm. The only warning is the footnote that every arm gets.
2. **Should the arm's own weight count?** Hollow the Bar at 1,500 mm and 20 N, with a 1.2 mm limit.
   It shows 1.20 mm and "Within limits". Its own 4.08 kg adds 0.9 mm, so it sags 75% past the limit.
3. **Should a target be called out of reach when a cut that fits the cutter meets it?** On the Angle,
   cut anywhere with a target of 0.7 kg. The 4 mm cutter meets it. With the 2 mm cutter, which fits
   that same cut, the page says "Even the largest cut leaves the arm 0.237 kg over the target." With
   no target, they take 196 and 103 cells. A strip 3 cells wide and 28 deep, at 100 N with a 6 mm
   wall, gets no cut from the 2 mm cutter and 24 cells from the 4 mm one. The page's advice never
   suggests a larger cutter.
4. **Is a whole step close enough to a target?** With the 12 mm cutter, a target of 1.65 kg takes 36
   of the Bar's cells, where 3 would make the weight. On the Round, cut anywhere, that cutter's first
   step is 72 cells.

The owner has already accepted that bending and shear are checked separately. For the record, the
Bar, cut anywhere at 100 mm and 9,000 N, comes to about 120 MPa combined at the top of its web,
against a limit of 110. A section that's one row deep shows no shear, but that matters only for an
arm that's shorter than half a cell.

### What was tried, and held

- About 1,000 generated designs up to the whole grid, with holes, slots, kept cells and every
  material, cutter and wall, against a separate model. That checked the figures, the verdict, the
  safety, cutter and wall of the largest cut and of a target's cut, and that a target takes no step
  too many. None panicked. The slowest plan took about 2 s, on a whole grid with two slots.
- Forty downloaded DXF files of random shapes, in both units, turned back into cells.
- Targets at the ends of their range, with commas, exponents, units and words, in a German browser,
  across a change of units, and left by Enter, Tab, a click or a tap.
- A double click, a double tap and a held Enter on Remove, Undo after Remove and Clear, shortcuts
  inside fields, a stroke off the grid, two tabs, and full storage, of which the page warns.
