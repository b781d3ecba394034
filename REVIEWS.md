# Reviews

## 2027-01-09, of c274185

One bug was found. Unless a case says otherwise, the field is (0,0), (150,0), (150,100), (0,100),
roads are 9 m wide, and there are 20 members. Plots are 450 m², with a least frontage of 10 m and a
greatest depth of 35 m.

### Bug: a plot counts on frontage that comes from a hairline tail

**Input.** The entrance is at (0,56). Road A runs from there to (109,40), and Road B carries
straight on, from (109,40) to (128.34,37.16). Pick plot 20.

**The right answer.** That land doesn't count, since it's beside the road for only 4.4 m. SPEC.md
says that a plot counts only with enough frontage, and README.md that none owes any frontage to a
tail. The same road drawn in one piece gives 19 plots.

**What it did.** Plot 20 counts, with "19.5 m on Road B", and the page says "Everyone has a plot".
15.18 m of that frontage is a tail about 1 mm wide, which runs along the kerb in front of plot 19.
The surveyor's sheets have beacon B47 at its tip, and sides of 28.04 m out and 15.18 m back. Nothing
warns of it.

The same fault, also seen on the page:

| Road A, from the entrance | Road B, from A's end | Plot | Frontage given | Without the tail |
|-|-|-|-|-|
| (0,56) to (109,40) | dragged with the mouse to (132,37), snapping to (131.95,36.63) | 20 | 23.1 m | 8.0 m |
| (0,43) to (78,10) | to (108.32,-2.83) | 12 | 15.2 m | 1.6 m |
| (0,33) to (102,63) | to (135.46,72.84) | 19 | 34.8 m | 8.3 m |
| (0,46) to (115,45) | to (115.2,68.08), a square bend | 9 | 46.1 m | 27.6 m |

In the last, plot 9 has enough frontage anyway. But its beacons take it 18.58 m down the far side of
Road B, to B19, along the whole of plot 19's front.

It isn't rare. A plot had such a tail, over 5 m long, in 472 of 15,000 generated plans where Road B
carries on in line with a slanting Road A. With square bends and side roads, it was 9 of 45,000.

### For the owner to decide

The first five cases have the entrance at (0,50), and Road A from there to (150,50).

1. **Should a row be cut shallower than the greatest depth, if that makes its plots count?** With a
   least frontage of 15 m, as a "50 by 100" has, no plot counts. Lower the greatest depth to 30 m,
   and 20 do. Raising it to 45 m also loses every plot. No warning points to the depth.
2. **May the water point's own position end up in a member's plot?** Put it at (40,59.4), with a
   side of 4 m. Its land is moved to the kerb, and reaches only to 58.5 north. The page still gives
   its position as (40,59.4), which is in plot 4. That matters if a borehole is there already.
3. **Should a road that's drawn again pay for a second culvert?** Add Road B from (0,50.5) to
   (150,50.5), and a stream from (75,-5) to (75,105). The bill has 150 m of road and two culverts.
4. **Should a stream that runs under half a road pay for one?** A stream through (70,105), (75,50.5)
   and (80,105) goes 4 m under the paving. There's a warning about the bank, but no culvert.
5. **Should extra paving be free?** Road B from (0,54.5) to (150,54.5) paves 675 m² more, and adds
   nothing to the bill.
6. **Should a GPS line that starts with "S" be refused, or read as south?** In
   "S 1.47000 36.95000", the S is taken for the corner's name. The field is mirrored, and is printed
   north of the equator, with no warning. "1.47000° S, 36.95000° E" is refused.
7. **Does a large draft need a larger map?** With 1,000 plots in 700 m by 800 m, the printed numbers
   are too small to read, so a member can't find a plot on it.
8. **Is 1280 by 800 enough for the labels?** There, no pick in the example hides a number. At 1100
   by 680, 20 of the 56 picks do, including plot 20.

README.md's own question, on who pays the odd shillings, is still open.

### What was tried, and held

- **The built page, in Chromium:** the example's shares in thousands on the Costs tab, the draft and
  the plot list. Odd text as prices, lengths and corners. Files that were cut short, had a wrong
  step, or were opened twice. Replacing a plan and undoing it, Undo during a drag, two tabs, full
  and damaged storage, and keys pressed in dialogs and lists while a road is picked.
- **The largest plans:** with 1,000 plots, the page opens in 1 to 3 s. Fitting took up to 15 s.
- **The layout and the beacons, through a separate checker,** on about 10,000 generated plans with
  130,000 plots. Some had up to 100 corners, winding streams, doubled roads or extreme standards.
  Areas and shares added up. Plots kept in the field and off the bank, houses kept their setback,
  and beacons followed the land to 5 cm. Some 120,000 plans were searched for tails, and none
  caused a panic.

## 2027-01-09, a second review, of 1a92c24

Two more bugs were found. The code hasn't changed, so the bug above still stands. The field and the
standards are as above, unless a case says otherwise. Each bug and question was seen on the built
page. The generated plans were run through a native build of the same code.

### Bug: a replaced plan is lost after 200 changes, though the page is still open

**Input.** Have a plan of your own, with a road. Press **New field**, enter (0,0), (300,0),
(300,200), (0,200), and choose **Go on without saving**. On the Field tab, press **Add a water
point**. Move it with the arrow keys, 100 m east, 50 m north and 49 m west. Then Undo all the way.

**The right answer.** The first plan comes back. README.md says, as the owner's decision, that "Undo
brings the plan back until the page is closed". The dialog gives that same limit, and no other.

**What it did.** Undo is greyed out after 200 steps, at the new, empty field. The first plan's
corners and road are gone for good, and nothing warned of it. With one key press fewer, they come
back. Each press is a step, as is each drag or typed value, so an ordinary sitting can get there.

### Bug: roads that are drawn to the same corner settle apart, and one is cut off

**Input.** Make a new field of (0,0), (75,3), (150,0), (150,100), (0,100), and leave the entrance
where it's put. With the Road tool, drag from C1 to C2. With it again, drag from C2 to C3.

**The right answer.** The roads join, and about 10 plots count. Both were drawn along a side to the
same spot, and README.md says that a settling road's ends "slide along whatever they meet".

**What it did.** Road A ends at (74.82,7.49), and Road B starts at (75.18,7.49). The page says "Road
B isn't connected to the entrance", 5 plots count, and the cost per plot is about double. The map
shows no gap, since it's under 2 pixels wide. Dragging B's start onto A's end joins them, and gives
10 plots.

It happened at all 220 inward bends that were tried, with C2 from 1 m to 20 m in, and at none of the
231 that were straight or outward. In the example, roads from C8 to C7 and C7 to C6 end 1.6 m apart.

### For the owner to decide

1. **Should a price that's refused hold up the draft?** With the land at 9,000,000, type
   "12,500,000/=" as its price, and go straight to **See the draft**. The draft has 9,000,000, and
   every share from that, with no notice. Back on the Costs tab, what was typed is gone.
2. **Should the corners keep the names that they're entered with?** Enter "C3 0,0", "C4 150,0",
   "C1 150,100" and "C2 0,100". The draft calls them C1 to C4 in that order, so its C1 is the
   committee's C3. A list that's numbered, as in "1 0 0", is refused.
3. **May a spike that's too short to be a tail make up a plot's frontage?** Put the entrance at
   (0,12), with Road A to (64,54) and Road B on to (85,61). Plot 12 counts with just 10.0 m, of
   which about 1.5 m is a spike under 0.5 m wide. README.md's rule on tails allows it.
4. **Is a minute too long for fitting to find nothing?** Take a field of 700 m by 800 m, a road up
   its west side and four across it, 200 m apart. With 250 members, plots of 4,047 m², a least
   frontage of 30 m and a greatest depth of 100 m, it took 37 s. A field with 100 corners and a
   winding stream took 60 s. The button shows only that it's busy.

### What was tried, and held

- **Printing, to A4 PDFs:** the example from the draft and from the map, in dark mode and with the
  surveyor's sheets, and a field with 100 corners. Nothing was cut off on the pages that were read.
- **Entering things:** GPS corners through to the beacon list, a list pasted from a spreadsheet,
  decimal commas, and a value that's typed and left without Enter. On a phone: taps, a drag, and a
  second finger during a drag.
- **Roads as the mouse leaves them,** with snapping and settling, on over 25,000 generated plans.
  None caused a panic. Of 5,000 that were turned, shifted by up to 3 km and had their corners
  reversed, none changed its count of plots, its connected roads, its metres or its culverts.
- **Picking every plot and failed plot** of 250 plans on the page, 4,306 in all, and opening their
  surveyor's sheets. There was no error, and the counts of plots matched a native build's.
- **Fitting, against trying each area** from 300 to 695 m² in fives, on 300 plans. It once found
  nothing where one area would do, which README.md allows. Otherwise it was within 5% of the best.
