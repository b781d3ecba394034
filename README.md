# Dividing the Members' Land

A subdivision planner for a savings cooperative that has bought a field. Drag roads across the
field, and the land beside them is sliced into plots of equal area as you go. Each plot is checked
for frontage and for room for a house. The page then prints a numbered draft, with each plot's share
of the cost, to take to a licensed surveyor. It isn't a survey.

It runs in the browser with no server, and keeps the plan there. It's written in Stet, whose pages
are experimental, and it has only been tried in Chromium.

    stet run --watch    # serves it at http://127.0.0.1:8080
    stet test           # runs the tests, many of which need Chromium
    stet prove          # proves the claims
    stet release        # writes the site to site/dist

## Using it

1. Try the example, or press **New field** and paste your corners, in metres or from a GPS.
2. Drag the entrance into place. Draw the **Stream**, and place the **Water point**.
3. Draw each **Road**. Pick a plot to see its measurements and its way in, or why it doesn't count.
   A road that's drawn or dragged along a side settles just inside the field, unless you hold Alt.
4. Enter the members, the plot area and the prices beside the map. **Fit the plot area to the
   members** looks for a size that gives everyone a plot. For members who pay in cash, **Round the
   shares to** is on the **Costs** tab.
5. Press **See the draft** to print it, or to download the plot list and the beacon list. Tick **Add
   the surveyor's sheets** for the pages to peg out from. **File** saves the plan.

With no pointer, pick or add things from the **Plots**, **Field** and **Roads** tabs. The arrow keys
move what's picked, or else pan a map that's zoomed in.

## The rules that it keeps

The proofs cover what's decided from the page's measurements, and the sums. They don't show that a
measurement is right, that any plot is found, or that the page never stops with an error. The
measuring, the slicing, the dragging, the saving, and all that's drawn or printed are only tested.

**Plots, roads, reserved land and leftovers add up to the field without overlapping.**

- Proved (`rules/ground`, `layout/layout`): the ground is held as pieces that are only ever cut in
  two. Going by the cuts, every spot is in exactly one piece, and a piece that's been given out is
  never taken back. So slicing takes nothing that was set aside for a road, the stream bank or the
  water point. Each parcel that has land is listed just once, as a plot or as a failed plot.
- Proved (`rules/account`, `layout/draft`): the lines of the land account add up to the field's
  area, and each is within a square metre of its own land. For plots, that's the sum of the plots
  that count, and for failed plots, the sum of the rest.
- Only tested: the floating-point geometry that turns a cut into an outline and an area, that the
  field's pieces cover just the field, and that the right land is set aside. On generated fields,
  the outlines add up to within 0.01 m² of the field, and sampled spots are drawn once. Each plot
  keeps off the plan's stream bank and water point, to the millimetre.

**A plot counts only if it has enough frontage on a road connected to the entrance.**

- Frontage is the longest unbroken length that a plot shares with one straight stretch of road,
  rounded down to 0.1 m. Lengths on either side of the water point, or on two stretches, aren't
  added up.
- Proved (`rules/allotment`, `rules/network`): going by its measurements, a parcel counts exactly
  when it has the frontage on a connected road, room for a house, no tail, no pinch, and the agreed
  area to the nearest square metre. Each plot's way in is an unbroken chain of joined roads from the
  entrance, and each road that has such a chain counts as connected. Putting that into the page's
  warnings and labels is only tested, as is the reason that's given for a failed plot.
- Proved (`layout/site`, `layout/stretches`, `layout/layout`): a parcel's area, frontages, house,
  tail and pinch are measured on its own land, and judged by the plan's standards. Only the plan's
  own roads give frontage, and every way in starts at the plan's entrance.
- Only tested: how long a frontage is, that each road is paved where it's drawn and at its width,
  which roads join each other or the entrance, and whether a house fits. On generated plans, each
  frontage and way in is paced out again by separate code, and each house is measured against its
  plot. A cart 2.4 m across is driven to each connected road, and from each house to its kerb.

**No plot that counts owes any area, frontage or beacon to a tail, however thin.**

- A *tail* is a part of a plot that's under 2 m wide for more than 5 m of its length. It may be
  straight, bent or tapering, or a strip between two wider parts. An L with wide arms is fine.
- The ribbon is left out, and the boundary slides on to make up the area, if the row has the land.
  The ribbon is left over, unless another plot can take it without having a tail. A row that needed
  the ribbon to make up its last plot has one plot fewer.
- The check errs on the careful side. Land is wide enough where a 2 m square can be laid on it. A
  piece that no square covers is a tail if it's 10 m round or more. So:
  - A strip can be a tail once its length and width add up to 5 m. That's from just over 3 m long.
  - A corner that's sharper than 26.3° is cut off where it's 2 m wide. By the rule alone, that would
    be 22.6°.
  - The square is tried in up to four directions, along the longest sides that a thin piece lies
    against. An arm that runs in none of them may need to be 2.9 m wide, where 2 m would have done.
- Proved (`rules/allotment`, `layout/layout`): each parcel's own land is searched for a tail, and
  one in which a tail was found never counts.
- Only tested: finding the tails, and sliding on. On generated fields and streets, each plot's width
  is measured every 10 cm round its outline. Where roads are drawn in pieces, its land and its
  beacons are searched for hairlines too. Hairlines of known sizes are tried, down to 0.02 mm wide.

**Every plot that counts is one piece that its owner can get round.**

- A round cart 2 m across has to get from any place in the plot where it can stand to every other,
  without leaving the plot. A plot in which it can't is *pinched*, however short the gap is.
- The land on the smaller side of the gap is left out, as a ribbon is, and the boundary slides on to
  make up the area. If the boundary would widen the gap, that land is kept for the next plot. A row
  that needed it to make up its last plot has one plot fewer.
- The check errs on the careful side. Gaps are measured to a tenth of a millimetre, but the cart is
  taken to stand up to 2 cm closer to a jutting corner than it could. So a nook behind a gap can be
  left out though it only holds a cart 1.96 m across.
- Proved (`rules/allotment`, `layout/layout`): each parcel's own land is searched for a pinch, and
  one in which a pinch was found never counts.
- Only tested: finding the pinches, and sliding on. On generated plans, a cart is pushed round each
  plot on a 10 cm grid, which finds any gap under 1.85 m. Gaps of known widths are tried too, in
  three shapes, on both sides of 2 m.

**Every plot that counts can be reached on roads that have their stated width in the field.**

- A road is *narrow* wherever more than 0.1 m of its width is outside the field. The exception is
  where its centre line ends at, or leaves by, a side that it meets at 30° or more. That side may
  cut it off at a slant. So may each further side, going from there toward either edge of the road,
  so long as it's at 30° or more to the road and keeps heading for that edge.
- A road that's only cut off in that way isn't narrow, and connects to an entrance there.
- A narrow part keeps its land and its cost, but gives no frontage and no way through, to a plot or
  to the water point. The road between the entrance and the narrow part still serves its plots.
- The page and the draft warn of each narrow road, with its least width rounded down to 0.1 m. The
  draft gives a plain width only for a road that's in the field and isn't narrow.
- Only tested: all of this. On generated fields, each way in and each stated width is measured every
  half metre against the boundary. Each part that's called narrow is measured too, to see that it
  is, and that its least width isn't understated. Roads are also ended at generated jagged fronts,
  where the right width is known, and at every centimetre within a metre of a side. The proofs above
  take the roads' full-width parts as given.

**Roads that are drawn along two sides to their shared corner join, wherever both have room to
settle.**

- If settling leaves them apart, either or both are lengthened along their own lines, as part of the
  same drag. Their centre lines meet in a bend, or else one runs just onto the other. Neither is
  made narrow or taken out of the field for this. If that leaves no way, as at the tip of a thin
  notch that's close to the far side, they stay apart and the page warns that one is cut off.
- A road is at the corner if it comes within half its width of being abreast of it, or within
  snapping distance if that's more. One that stops further back is left as it is.
- In a corner that's sharper than 30°, the roads join where they cross. Each is narrow from about
  there to the tip, as it would be by itself.
- Only tested: all of this. Roads are drawn to generated corners from 31° to 340°, in either order
  and direction, with unequal widths and at many zooms.

**The plots' cost shares add up to the total to the shilling.**

- Proved (`rules/costs`, `layout/draft`, `layout/schedule`): if any plot counts, the shares in the
  plot list add up to the total. That holds with every step. There's one for each plot that counts,
  and none is negative. Each line of the bill is the plan's own price times its quantity. Fees are
  for the plots that count, and the metres and the culverts are measured on the draft's own roads.
- Proved (`layout/schedule`): there's a sum for the spares exactly when more plots count than there
  are members, and it's the total less the shares of the members' own plots.
- Only tested: measuring those metres and culverts. On generated plans, both are counted again.

**No plot pays over one step more than another, and none pays more than a plot with a lower
number. A plot's share is the same everywhere it appears.**

- The step is KSh 1, KSh 100 or KSh 1,000. The total is shared out in whole steps, as evenly as it
  will go, and the larger shares go to the lowest numbers. What's left, which is less than a step,
  goes to the next plot. That's plot 1 if the whole steps divide evenly.
- The step belongs to the plan, and New field keeps it. The example has KSh 1, and so does a plan
  that was saved before there were steps. A file with any other step is refused.
- The draft gives the step under "What was assumed", unless it's KSh 1. It also says which plot pays
  what's left, if any does.
- Proved (`rules/costs`, `layout/draft`, `layout/schedule`): no two shares in the plot list differ
  by more than the plan's step, and the larger come first. If the total is a whole number of steps,
  so is every share, and otherwise all but one are. Grouping the shares, as for "Plots 1 to 18
  pay…", leaves out no plot and gives each its own share.
- Only tested: choosing and saving the step, and writing the shares on the page, in the draft and in
  the spreadsheet.

**Drawing a road again along one that's already there adds no metres to the bill.**

- A road is charged for its length in the field, less the metres where its centre line runs on the
  paving of a road with an earlier letter, between that road's ends and at under 30° to it. Steeper
  junctions are charged in full. The **Roads** tab gives each road's whole length in the field.
- A centre line that's right on the kerb is on the paving. An angle within a twentieth of a degree
  of 30° counts as 30°, since places are rounded to the centimetre.
- Only tested: all of this. On generated plans, each road is drawn again, whole and in part.

**Every plot that counts can be pegged out from its listed beacons alone.** Joined in order, they
follow its whole outline to within 5 cm, in the map's metres.

- A beacon stands at each corner of the field, of every plot that counts, and of the water point's
  land. Corners within 2 cm of each other share one. A plot's corners are where its outline is over
  2 cm off straight. Failed plots and leftovers get none.
- A plot's corners go clockwise from the southernmost, and on a tie from the westernmost. A ring
  round land that isn't its own follows in the same order, marked as left out.
- Each side has its length to the centimetre, and its bearing from the map's north to the minute.
  Both are worked from the beacons' places in metres, rounded to the centimetre.
- Only tested: all of this. On generated plans, some with everything a few centimetres out of true,
  each plot is strung out from its beacons in the map's metres, and compared with its land.

**Each beacon has one name and one position, everywhere it appears.**

- The field's corners are C1, C2 and so on. The rest are B1, B2 and so on, as first met going
  through the plots by number, and then the water point.
- Proved (`survey/beacons`, `survey/beacon_list`): no two beacons have the same name, or the same
  place on the map. Each beacon that's given for a plot or for the water point is in the table of
  beacons, with the same name and place.
- Only tested: that every corner gets a beacon, and in the right place. So are the order of the
  names, turning a place into coordinates, and the plot numbers that are written beside each beacon.

**A field corner that hasn't been moved is printed within 2 cm of where it was entered.**

- The plan remembers how its corners were entered. The draft and the beacon list give every position
  that way and in that order, with two decimals for metres and seven for degrees. Editing one corner
  doesn't shift the others.
- The map and its typed positions are in the map's own metres. The example is printed in those, and
  so is a plan that was saved before there were beacons.
- In a GPS list, N or S before or after the latitude gives its direction, and so does E or W before
  or after the longitude. They may be in either case or spelled out, and need no space, so
  "S 1.47 36.95" and "1.47°s, 36.95 east" are both "-1.47 36.95". A number that has both a direction
  and a minus sign, or two directions, is refused with its line's number.
- Any other word at the start of a line is a corner's name, as E is in "E -1.47 36.95". In a list in
  metres, so are N and S.
- Only tested: all of this. Generated fields are entered in each of the three ways, and read back.
  GPS corners are written with every kind of direction, in each hemisphere.

**Undo can bring back a replaced plan until the page is closed, or another tab changes the plan.**

- It comes back as it was when it was replaced, however many changes follow. Of the ordinary
  changes, the last 200 are remembered. The unchanged example counts as one of those, since **File**
  can always bring it back.
- A change gives up Redo. If that would lose a replaced plan, Undo takes the change back and then
  passes through that plan, before it goes on to older changes.
- Proved (`editing/history`): no change, Undo or Redo loses or alters a version that's marked to be
  kept, and after a change they're all where Undo goes. Only tested: that each replaced plan is
  marked, and that it's only another tab's change that clears the history.

## What the owner decided

- **A road may run along the stream, with a warning.** For each crossing of the stream, it's allowed
  twice what a square crossing takes, which is 360 m² for a 9 m road and 10 m banks. Each road is
  measured by itself: all its paving in the field that lies on the bank, to the nearest square
  metre. If that's more than it's allowed, the page and the draft warn, with the whole area. It
  keeps its land, its frontage and its cost. This is only tested.
- **The page asks before it replaces a plan.** Before New field, Open or Go back to the example
  replaces anything but the unchanged example, you can save it to a file and go on, go on without
  saving, or cancel. A file that's refused asks nothing. **A browser that's killed may lose its last
  minute of changes.**
  - A new field is asked about once its corners are entered, and cancelling goes back to them.
  - Proved (`app`): the step that replaces a plan always waits for a go-ahead. Only tested: that
    those three use that step, that the question is shown, that Cancel stops it, and the saving.
- **A picked plot's labels keep off the plots' numbers,** where there's room. This is only tested.
  - A length is written over its own side if that clears the numbers. Otherwise a label moves up to
    about 70 pixels, with a line back, but not under a handle or out into the map's margin. If
    there's no such place, as on a phone until you zoom in, it covers the number.
  - A failed plot's lengths only slide across their sides.
- **The greatest depth is a limit, and rows may be shallower.** A plot's least width is the least
  frontage, or the house's shorter side with both setbacks if that's more. No row is deeper than the
  plot area divided by that width, rounded down to 0.1 m. The **Plots** tab gives that depth
  whenever it's less than the greatest, which stays as it was entered.
  - If that's too shallow for the house, rows have the greatest depth. The house may stand either
    way round, so too shallow is less than its shorter side with both setbacks.
  - Proved (`layout/rows`): the depth is never over the greatest. If any depth that's allowed gives
    an oblong plot its frontage, and the house's shorter side both ways, it's the deepest that does.
    Otherwise it's the greatest. Only tested: that rows are cut to it, and that their plots count.
- **Spare plots keep their shares.** When more plots count than there are members, the Costs tab and
  the draft give the sum of the spares' shares, which the cooperative carries until they're sold.
  For this sum, the spares are the highest numbers.
- **3 m is enough where two roads meet,** on the boundary too, however wide they are. There's one
  limit to that. If the least frontage is under 6 m, a plot on the tip of a road that the boundary
  cuts off may count with less than 3 m to drive through. Two 9 m roads still can't lead through a
  gap in the field that's under 9 m.

## What was decided where the brief is silent

- Every plot has the same area, so they pay equally, to within a step. The end of a row that's too
  small for a plot is left over.
- An unbroken frontage may go round the corner at a road's end. A break of under 1 cm is no break.
- Room for a house includes the setback all round, and a drive 3 m wide from the road. The house is
  only tried square to the road and to the plot's two longest sides.
- A road is in the field where its centre line is, or runs within 5 cm of a side. A part of under
  1 m isn't paved. A road that crosses a neighbour's land gives no way in to the far side.
- A road settles with its outer edge on a side if three things hold. It's at under 30° to that side.
  At both ends, its edge is over the side's line or within snapping distance of it. And it runs
  beside that side for its own width, or for half its length.
- It settles against one straight side, and only where there's room. Its ends slide along whatever
  they meet, and are rounded toward the side, so that an entrance on that edge connects. Typed
  positions, the arrow keys and saved plans never settle.
- An end that's let go near a corner of its side stays near it. It doesn't go past an outward corner
  if that would make it narrow.
- Two roads join if the centre line of one runs onto the other, and the paving between them is as
  wide as a drive. That's 3 m, of which 0.1 m is let off. The entrance needs as much paved boundary
  beside it. The water point needs 3 m of frontage, or all of its side if that's less.
- A road that ends at the entrance moves with it. A move that would leave it under 5 m is refused.
- Roads take their land first, then the stream's banks, then the water point. Each crossing of the
  stream costs a culvert.
- The stream crosses a road where it meets the centre line. Crossings within 10 cm of each other
  share a culvert, even under different roads. A reach that runs right along the line has none.
- The slicer is greedy, and takes the longest roads first. It may not find the most plots, and
  fitting may not find the largest area. It never shrinks plots that every member has already.
- A plot doesn't reach over a ribbon for more land. If the ribbon is against the sliding boundary,
  and leaving it out would cut off wider land too, the plot starts a little further along instead.
- The standards and prices that it starts with are examples, and not any county's requirements.
- A change that's made in a tab which has missed another tab's save is dropped, with a notice.
- A plan can have 100 corners, 52 roads and 1,000 plots. With several hundred plots, dragging is
  jerky.

## Five limits to know of

- **The names that corners are entered with aren't kept.** They become C1, C2 and so on, in the
  order of the list, so the draft's C1 may be your C3.
- **The water point's land may move to the kerb, and leave its stated position outside it.** That
  position can then be in a member's plot, so check it if there's a borehole there already.
- **A spike that's too short to be a tail gives frontage,** however thin it is. So up to 5 m of a
  plot's frontage, at either end, may have next to no land behind it.
- **Roads that are drawn to one corner may stay apart, or be narrow,** if both are under 4 m wide or
  the corner is under 20°. The page warns of either as usual.
- **A GPS line is always read with its latitude first.** So in "E 36.95 S 1.47" the E is a name, and
  the corner is at 36.95° south.

## What was decided about beacons

- A shared beacon stands at the field's corner, or else at the first corner that was met. Sharing
  isn't passed on: a third corner that's near the second, but over 2 cm from the first, has its own
  beacon. Otherwise a chain of corners could pull an outline more than 5 cm out.
- Two corners also share if rounding to the centimetre would list them under 2 cm apart.
- A gentle curve keeps enough corners for its outline to be within 2 cm of straight between them.
- A sliver that's too short to be a tail is followed to its tip and back, so a ring can come to a
  beacon twice. A crack that's under 2 mm wide isn't part of an outline. A separate piece of the
  water point gets no beacons if it's as thin as that, or if its corners would all share one.
- A water point that's cut in pieces has a ring for each. Pieces, and then rings that are left out,
  go in order from the south.
- A plot is listed for the corners of a ring that it leaves out. The water point is never listed.
- A plot's sketch shows the road that gives it its frontage. The water point's shows the road that
  it has most boundary on, or else the nearest within 50 m. A name with no room beside its beacon
  is moved away, with a line back to it.
- The surveyor's sheets say when a road is narrow or outside the field, beside its width.
- The box stays ticked until the page is reloaded, and the browser's own Print from the map follows
  it. With 1,000 plots, the sheets take a few seconds to draw, and come to over 300 pages.

## The limits of the rule on narrow roads

- Width is measured square to the centre line, and is the widest unbroken lane that's in the field.
  It isn't measured round the outside of a bend.
- A road that stops within 1 m of a side is paved up to it, and counts as ending at it.
- A further side that runs along the road, or turns back, ends the exception, however short it is.
  From there on, the road is narrow if the boundary takes more than the side that it met would have.
- An entrance on a further side doesn't connect if it's up a spike of the field, with a neighbour's
  land between it and the road's end.
- Where a road leaves beside an inner corner, a strip is paved past it for up to the road's width.
  That's narrow if the road is drawn on that far, or if the road's width is as much as the least
  frontage, so that a plot could front the strip alone. A scrap that tapers off sooner isn't.
- Past where a road slips out by a side at under 30°, it's outside the field, and isn't measured.
- Less than 1 m of full width, beside a narrow part, serves nothing. A side road that starts in a
  narrow part has no way in from it.
- Roads don't join by way of such a strip, or by the outside of a bend that the boundary cuts. Nor
  does a stub lead on to other roads, unless it's at the entrance. That's a piece which is cut off,
  and is whole for less than its width.
- Two roads don't join if the field is pinched, between their middles, to less than the narrower
  one's width. That's a gap in the field, which 3 m at their meeting doesn't make up for.

## The code

It's all in site/src. `geometry` has the shapes, `plan` what the committee enters, and `rules` the
proved rules. `layout` proposes plots and measures them, `survey` gives them beacons, `editing`
turns drags into changes, `map` draws, and `ui` has the page's state and views. These tests check
the rules on generated plans, most of which come from `odd_plans.tests`:

| Tests | What they check |
|-|-|
| `odd_fields` | areas, overlaps, houses, tails and pinches |
| `reserved_land` | that plots keep off the stream bank and the water point |
| `bank_roads` | the stream bank that each road takes |
| `frontages` | each plot's frontage and way in |
| `driving` | that a cart can get to each connected road, and to each house |
| `charges` | the metres of road and the culverts |
| `ribbons` | that no street plan gives a plot a tail |
| `hairline_tails` | that no road that's drawn in pieces does either, however thin the tail |
| `halves` | that no side road or water point leaves a plot pinched |
| `road_widths` | that a road has the width that's stated |
| `false_alarms` | that a road which is called narrow is |
| `narrow_roads` | that no road leads through a gap that's too narrow for it |
| `road_ends` | roads that end near a side or a corner |
| `corner_roads` | that roads which are drawn to the same corner join |
| `row_depths` | that a street is filled with plots, if its standards can be met |
| `pegging` | that each plot's beacons follow its outline, and are named in order |

The page uses Stet's look, data_table, gestures, uploads, icons and widgets. It leaves these:

- **zoomable**, apart from its buttons. It's for a picture with edges, and here a corner can be
  dragged anywhere, so the map uses gestures, as that guide advises.
- **combobox**, for the lists to pick from. They're short or in numbered order, so a plain select,
  which jumps to what's typed, is enough.
- **undo**, which forgets its oldest step even if that's a replaced plan.
- **panes**, since the sidebar has nothing that gains from being wider.
- **data_table's grid**, since the corners need only two fields to a row. The land account and the
  bill are short lists of sums, and not tables.
