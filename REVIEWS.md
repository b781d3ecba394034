# Reviews

## 2027-01-09, of c274185

One bug was found. Unless a case says otherwise, the field is (0,0), (150,0), (150,100), (0,100),
roads are 9 m wide, and there are 20 members. Plots are 450 m², with a least frontage of 10 m and a
greatest depth of 35 m.

### Bug: a plot counts on frontage that comes from a hairline tail

**Input.** The entrance is at (0,56). Road A runs from there to (109,40), and Road B carries
straight on, from (109,40) to (128.34,37.16). Pick plot 20.

**The right answer.** That land doesn't count, since it's beside the road for only 4.4 m. SPEC.md
says that a plot counts only with enough frontage, and README.md that none owes any frontage to a
tail. The same road drawn in one piece gives 19 plots.

**What it did.** Plot 20 counts, with "19.5 m on Road B", and the page says "Everyone has a plot".
15.18 m of that frontage is a tail about 1 mm wide, which runs along the kerb in front of plot 19.
The surveyor's sheets have beacon B47 at its tip, and sides of 28.04 m out and 15.18 m back. Nothing
warns of it.

The same fault, also seen on the page:

| Road A, from the entrance | Road B, from A's end | Plot | Frontage given | Without the tail |
|-|-|-|-|-|
| (0,56) to (109,40) | dragged with the mouse to (132,37), snapping to (131.95,36.63) | 20 | 23.1 m | 8.0 m |
| (0,43) to (78,10) | to (108.32,-2.83) | 12 | 15.2 m | 1.6 m |
| (0,33) to (102,63) | to (135.46,72.84) | 19 | 34.8 m | 8.3 m |
| (0,46) to (115,45) | to (115.2,68.08), a square bend | 9 | 46.1 m | 27.6 m |

In the last, plot 9 has enough frontage anyway. But its beacons take it 18.58 m down the far side of
Road B, to B19, along the whole of plot 19's front.

It isn't rare. A plot had such a tail, over 5 m long, in 472 of 15,000 generated plans where Road B
carries on in line with a slanting Road A. With square bends and side roads, it was 9 of 45,000.

### For the owner to decide

The first five cases have the entrance at (0,50), and Road A from there to (150,50).

1. **Should a row be cut shallower than the greatest depth, if that makes its plots count?** With a
   least frontage of 15 m, as a "50 by 100" has, no plot counts. Lower the greatest depth to 30 m,
   and 20 do. Raising it to 45 m also loses every plot. No warning points to the depth.
2. **May the water point's own position end up in a member's plot?** Put it at (40,59.4), with a
   side of 4 m. Its land is moved to the kerb, and reaches only to 58.5 north. The page still gives
   its position as (40,59.4), which is in plot 4. That matters if a borehole is there already.
3. **Should a road that's drawn again pay for a second culvert?** Add Road B from (0,50.5) to
   (150,50.5), and a stream from (75,-5) to (75,105). The bill has 150 m of road and two culverts.
4. **Should a stream that runs under half a road pay for one?** A stream through (70,105), (75,50.5)
   and (80,105) goes 4 m under the paving. There's a warning about the bank, but no culvert.
5. **Should extra paving be free?** Road B from (0,54.5) to (150,54.5) paves 675 m² more, and adds
   nothing to the bill.
6. **Should a GPS line that starts with "S" be refused, or read as south?** In
   "S 1.47000 36.95000", the S is taken for the corner's name. The field is mirrored, and is printed
   north of the equator, with no warning. "1.47000° S, 36.95000° E" is refused.
7. **Does a large draft need a larger map?** With 1,000 plots in 700 m by 800 m, the printed numbers
   are too small to read, so a member can't find a plot on it.
8. **Is 1280 by 800 enough for the labels?** There, no pick in the example hides a number. At 1100
   by 680, 20 of the 56 picks do, including plot 20.

README.md's own question, on who pays the odd shillings, is still open.

### What was tried, and held

- **The built page, in Chromium:** the example's shares in thousands on the Costs tab, the draft and
  the plot list. Odd text as prices, lengths and corners. Files that were cut short, had a wrong
  step, or were opened twice. Replacing a plan and undoing it, Undo during a drag, two tabs, full
  and damaged storage, and keys pressed in dialogs and lists while a road is picked.
- **The largest plans:** with 1,000 plots, the page opens in 1 to 3 s. Fitting took up to 15 s.
- **The layout and the beacons, through a separate checker,** on about 10,000 generated plans with
  130,000 plots. Some had up to 100 corners, winding streams, doubled roads or extreme standards.
  Areas and shares added up. Plots kept in the field and off the bank, houses kept their setback,
  and beacons followed the land to 5 cm. Some 120,000 plans were searched for tails, and none
  caused a panic.
