# Dividing the Members' Land

This page helps a savings cooperative to divide a field among its members. You drag roads across the
field, and the land beside them is sliced into plots of equal area as you go. Each plot is checked
for frontage and for room for a house. The page then prints a numbered draft, with each plot's share
of the cost, to take to a licensed surveyor. It isn't a survey.

It runs in the browser with no server, and keeps the plan there. It's written in Stet, whose pages
are experimental, and it has only been tried in Chromium.

    stet run --watch    # serves it at http://127.0.0.1:8080
    stet test           # runs the tests, many of which need Chromium
    stet prove          # proves the claims
    stet release        # writes the site to site/dist

## Dividing a field

1. Press **New field** and paste your corners, in metres or from a GPS.
2. Drag the entrance into place. Draw the **Stream**, and place the **Water point**.
3. Draw each **Road**. Pick a plot to see its measurements and its way in, or why it doesn't count.
4. Enter the members, the plot area and the prices beside the map. **Fit the plot area to the
   members** looks for a size that gives everyone a plot.
5. Press **See the draft** to print it, or to download the plot list and the beacon list. Tick **Add
   the surveyor's sheets** for the pages to peg out from. **File** saves the plan.

With no pointer, you can pick or add things from the **Plots**, **Field** and **Roads** tabs. The
arrow keys move what's picked, or else pan a map that's zoomed in.

## A worked example

The page first opens on an example, and this uses that example's standards and prices. If you've
changed them, start with **Go back to the example** in the **File** menu.

1. Press **New field**. Leave the numbers as "Metres east, then north", enter these four lines, and
   press **Use these corners**.

       0 0
       150 0
       150 100
       0 100

2. On the **Roads** tab, press **Add a road**. Road A is 60.0 m long, 8 plots count, and the cost
   per plot is KSh 1,932,750.
3. Under the map, type 100 as the road's **End north**, and press Enter. Now 14 plots count.
4. Press **See the draft**. The shares add up to KSh 15,682,000. Plots 1 to 12 pay KSh 1,120,143
   each, and the other two pay KSh 1,120,142.

## What's proved, and what's only tested

The sums are proved, and so is what the page decides from its measurements. No piece of land is
given out twice, and the land account adds up to the field. A plot counts exactly when its
measurements meet the standards. If any plot counts, the shares add up to the total. No two beacons
have the same name or place.

The proofs don't show that a measurement is right, that any plot is found, or that the page never
stops with an error. The measuring, the slicing, the dragging, the saving, and all that's drawn or
printed are only tested, much of it on generated plans.

That's all you need to get started. The rest of this file gives the rules, and then the code.

## The rules that always hold

Whatever isn't called proved here is only tested. The next part has each rule's details.

**Plots, roads, reserved land and leftovers add up to the field without overlapping.**

- Proved (`rules/ground`, `layout/layout`): going by the cuts that are made, every spot is in
  exactly one piece, and a piece that's been given out is never taken back. So slicing takes nothing
  that was set aside. Each parcel that has land is listed just once, as a plot or as a failed plot.
- Proved (`rules/account`, `layout/draft`): the lines of the land account add up to the field's
  area, and each is within a square metre of its own land. Only plots that count are on the plots'
  line.
- Tested: turning a cut into an outline and an area, that the pieces cover just the field, and that
  the right land is set aside. The outlines add up to within 0.01 m², and plots keep off the stream
  bank and the water point to the millimetre.

**A plot counts only if it has enough frontage on a road connected to the entrance.**

- Proved (`rules/allotment`, `rules/network`): going by its measurements, a parcel counts exactly
  when it has that frontage, room for a house, no tail, no pinch, and the agreed area to the nearest
  square metre. Its way in is an unbroken chain of joined roads from the entrance, and each road
  that has such a chain counts as connected.
- Proved (`layout/site`, `layout/layout`, `roads/paving`, `roads/joins`): each parcel is measured on
  its own land, and judged by the plan's standards. Only the plan's own roads give frontage, and
  every way in starts at the plan's entrance.
- Tested: how long a frontage is, where each road is paved and how wide, which roads join each other
  or the entrance, whether a house fits, and the warnings, labels and reasons that are shown.

**No plot that counts owes any area, frontage or beacon to a tail, however thin. Each is one piece
that its owner can get round.**

- Proved (`rules/allotment`, `layout/layout`): each parcel's own land is searched for a tail and for
  a pinch, and one in which either was found never counts.
- Tested: finding them, and leaving them out. Tails are tried down to 0.02 mm wide. The search for
  pinches is checked on known gaps either side of 2 m, and by another that finds any under 1.85 m.

**Every plot that counts can be reached on roads that have their stated width in the field.** The
proofs above take the roads' full-width parts as given.

**Roads that are drawn along two sides to their shared corner join, wherever both have room to
settle.** This is tested at corners from 31° to 340°, and has exceptions under "Drawing a road".

**The plots' cost shares add up to the total to the shilling. No plot pays over one step more than
another, or more than a plot with a lower number. A share is the same everywhere it appears.**

- Proved (`rules/costs`, `layout/draft`, `layout/schedule`): the first two sentences hold of the
  plot list with every step, if any plot counts. Each plot that counts has one share, and none is
  negative. All are whole steps if the total is, and otherwise all but one are. Grouping them, as
  for "Plots 1 to 18 pay…", leaves out no plot and gives each its own share.
- Proved (the same): each line of the bill is the plan's own price times its quantity. Fees are for
  the plots that count, and metres and culverts are measured on the draft's own roads. There's a sum
  for the spares exactly when more plots count than there are members, and it's the total less the
  members' own shares.
- Tested: measuring the metres and the culverts, choosing and saving the step, and writing the
  shares on the page, in the draft and in the spreadsheet.

**Drawing a road again along one that's already there adds no metres to the bill.**

**Every plot that counts can be pegged out from its listed beacons alone.** Joined in order, they
follow its whole outline to within 5 cm, in the map's metres.

**Each beacon has one name and one position, everywhere it appears.**

- Proved (`survey/beacons`, `survey/beacon_list`): no two beacons have the same name, or the same
  place on the map. Each one that's given for a plot or for the water point is in the table of
  beacons, with the same name and place.
- Tested: that every corner gets a beacon in the right place, the order of the names, turning a
  place into coordinates, and the plot numbers beside each beacon.

**A field corner that hasn't been moved is printed within 2 cm of where it was entered.**

**Undo can bring back a replaced plan until the page is closed, or another tab changes the plan.**

- Proved (`editing/history`): no change, Undo or Redo loses or alters a version that's marked to be
  kept, and after a change they're all where Undo goes.
- Tested: that each replaced plan is marked, and that only another tab's change clears the history.

## The other rules, by subject

These are only tested, except where they say otherwise or a proof above covers them.

### The field and its corners

- A plan can have 100 corners, 52 roads and 1,000 plots. With several hundred plots, dragging is
  jerky.
- The corners are called C1, C2 and so on, in the order of the list. Names that they're entered with
  aren't kept, so the draft's C1 may be your C3.
- The plan remembers how its corners were entered. The draft and the beacon list give every position
  that way and in that order, with two decimals for metres and seven for degrees. Editing one corner
  doesn't shift the others.
- The map and its typed positions are in the map's own metres. The example is printed in those, and
  so is a plan that was saved before there were beacons.
- In a GPS list, N or S before or after the latitude gives its direction, as E or W does for the
  longitude. They may be in either case or spelled out, and need no space, so "S 1.47 36.95" and
  "1.47°s, 36.95 east" are both "-1.47 36.95". A number that has both a direction and a minus sign,
  or two directions, is refused with its line's number.
- Any other word at the start of a line is a corner's name, and in a list in metres so are N and S.
  A GPS line is always read with its latitude first. So in "E 36.95 S 1.47" the E is a name, and the
  corner is at 36.95° south.

### Drawing a road

- A road that ends at the entrance moves with it. A move that would leave it under 5 m is refused.
- A road that's drawn or dragged along a side *settles* just inside the field, with its outer edge
  on that side. It has to be at under 30° to the side. At both ends, its edge has to be over the
  side's line or within snapping distance of it. And it has to run beside the side for its own
  width, or for half its length.
- It settles against one straight side, and only where there's room. Nothing settles while you hold
  Alt, and nor do typed positions, the arrow keys or saved plans.
- Its ends slide along whatever they meet, and are rounded toward the side, so that an entrance on
  that edge connects. An end that's let go near a corner of its side stays near it, and doesn't go
  past an outward corner if that would make it narrow.
- If two roads settle apart at a corner, either or both are lengthened along their own lines, in the
  same drag. Their centre lines meet in a bend, or else one runs just onto the other. A road is at
  the corner if it comes within half its width of being abreast of it, or within snapping distance
  if that's more. One that stops further back is left as it is.
- Neither is made narrow or taken out of the field for this. If that leaves no way, as at the tip of
  a thin notch that's close to the far side, they stay apart and the page warns that one is cut off.
- In a corner that's sharper than 30°, the roads join where they cross. Each is narrow from about
  there to the tip, as it would be by itself. Roads that are drawn to one corner may also stay
  apart, or be narrow, if both are under 4 m wide or the corner is under 20°.

### Where a road is paved, and what it joins

- A road is in the field where its centre line is, or runs within 5 cm of a side. A part of under
  1 m isn't paved. A road that stops within 1 m of a side is paved up to it, and counts as ending at
  it. One that crosses a neighbour's land gives no way in to the far side.
- Two roads join if the centre line of one runs onto the other, and the paving between them is as
  wide as a drive. That's 3 m, of which 0.1 m is let off. It's enough on the boundary too, however
  wide the roads are. The entrance needs as much paved boundary beside it.
- They don't join if the field itself, between their middles, has a gap that's less than the
  narrower one's width. So two 9 m roads can't lead through a gap that's under 9 m.
- Nor do they join by the outside of a bend that the boundary cuts, or by a strip that's paved past
  an inner corner. A *stub* is a piece that's cut off by the boundary or by a narrow part, and is
  whole for less than its width. It leads on to no other road, unless it's at the entrance.

### Narrow roads

- A road is *narrow* wherever more than 0.1 m of its width is outside the field. Its width is the
  widest unbroken lane that's in the field, square to the centre line. It isn't measured round the
  outside of a bend, or past where the road slips out by a side at under 30°.
- Where its centre line ends at, or leaves by, a side that it meets at 30° or more, that side may
  cut it off at a slant. So may each further side, going from there toward either edge of the road,
  so long as it's at 30° or more to the road and keeps heading for that edge.
- A further side that runs along the road, or turns back, ends that exception, however short it is.
  From there on, the road is narrow if the boundary takes more than the side that it met would have.
- A road that's only cut off isn't narrow, and connects to an entrance there. The entrance can't be
  up a spike of the field, with a neighbour's land between it and the road's end.
- Where a road leaves beside an inner corner, a strip is paved past it for up to the road's width.
  That's narrow if the road is drawn on that far, or if the road's width is as much as the least
  frontage, so that a plot could front the strip alone. A scrap that tapers off sooner isn't.
- A narrow part keeps its land and its cost. It gives no frontage and no way through, to a plot, the
  water point or a side road that starts in it. The road between it and the entrance still serves
  its plots, but less than 1 m of full width beside it serves nothing.
- The page and the draft warn of each narrow road, with its least width rounded down to 0.1 m. The
  draft and the surveyor's sheets give a plain width only for a road that's in the field and isn't
  narrow, and otherwise say which it is.

### The stream and the water point

- Roads take their land first, then the stream's banks, then the water point.
- A road may run along the stream, and keeps its land, its frontage and its cost. For each crossing,
  it's allowed twice the bank that a square crossing takes, which is 360 m² for a 9 m road and 10 m
  banks. Each road is measured by itself: all its paving in the field that lies on the bank, to the
  nearest square metre. If that's more, the page and the draft warn, with the whole area.
- The water point needs 3 m of frontage, or all of its side if that's less.
- Its land may move to the kerb, and leave its stated position outside it. That position can then be
  in a member's plot, so check it if there's a borehole there already.

### Plots

- The standards and prices that the page starts with are examples, and not any county's
  requirements.
- Frontage is the longest unbroken length that a plot shares with one straight stretch of road,
  rounded down to 0.1 m. It may go round the corner at the road's end, and a break of under 1 cm is
  no break. Lengths on either side of the water point, or on two stretches, aren't added up.
- Room for a house includes the setback all round, and a drive 3 m wide from the road. The house is
  only tried square to the road and to the plot's two longest sides. If the least frontage is under
  6 m, a plot on the tip of a road that the boundary cuts off may count with less than 3 m to drive
  through.
- A plot's least width is the least frontage, or the house's shorter side with both setbacks if
  that's more. No row is deeper than the plot area divided by that width, rounded down to 0.1 m, or
  than the greatest depth. The **Plots** tab gives the depth whenever it's less than the greatest,
  which stays as it was entered.
- If that's too shallow for the house, rows have the greatest depth. The house may stand either way
  round, so too shallow is less than its shorter side with both setbacks.
- Proved (`layout/rows`): the depth is never over the greatest. If any depth that's allowed gives an
  oblong plot its frontage, and the house's shorter side both ways, it's the deepest that does.
  Otherwise it's the greatest. That rows are cut to it, and that their plots count, is only tested.
- The end of a row that's too small for a plot is left over. The slicer is greedy, and takes the
  longest roads first, so it may not find the most plots. Fitting may not find the largest area, but
  it never shrinks plots that every member has already.

### Tails and pinches

- A *tail* is a part of a plot that's under 2 m wide for more than 5 m of its length. It may be
  straight, bent or tapering, or a strip between two wider parts. An L with wide arms is fine.
- A plot is *pinched* if a round cart 2 m across can stand in two places, and can't get between them
  without leaving the plot, however short the gap is.
- The tail, or the land on the smaller side of the gap, is left out, and the boundary slides on to
  make up the area. A row that needed that land to make up its last plot has one plot fewer.
- A tail's land is left over, unless another plot can take it without having a tail. Land behind a
  gap is kept for the next plot, if the boundary would widen the gap.
- A plot doesn't reach over a tail for more land. If the tail is against the sliding boundary, and
  leaving it out would cut off wider land too, the plot starts a little further along instead.
- The search for tails errs on the careful side. Land is wide enough where a 2 m square can be laid
  on it, and a piece that no square covers is a tail if it's 10 m round or more. So:
  - A strip can be a tail once its length and width add up to 5 m. That's from just over 3 m long.
  - A corner that's sharper than 26.3° is cut off where it's 2 m wide. By the rule alone, that would
    be 22.6°.
  - The square is tried in up to four directions, along the longest sides that a thin piece lies
    against. An arm that runs in none of them may need to be 2.9 m wide.
- So does the search for pinches. Gaps are measured to a tenth of a millimetre, but the cart is
  taken to stand up to 2 cm closer to a jutting corner than it could. So a nook behind a gap can be
  left out though it only holds a cart 1.96 m across.
- A spike that's too short to be a tail gives frontage, however thin it is. So up to 5 m of a plot's
  frontage, at either end, may have next to no land behind it.

### Costs and shares

- A road is charged for its length in the field, which the **Roads** tab gives in full. It's let off
  the metres where its centre line runs on the paving or the kerb of a road with an earlier letter,
  between that road's ends and at under 30° to it. An angle within a twentieth of a degree of 30°
  counts as 30°, since places are rounded to the centimetre.
- Each place where the stream meets a road's centre line costs a culvert. Crossings within 10 cm of
  each other share one, even under different roads. A reach that runs right along the line has none.
- Every plot has the same area, so they pay equally, to within a *step*. That's KSh 1, KSh 100 or
  KSh 1,000, and is chosen by **Round the shares to** on the **Costs** tab.
- The total is shared out in whole steps, as evenly as it will go, and the larger shares go to the
  lowest numbers. What's left, which is less than a step, goes to the next plot. That's plot 1 if
  the whole steps divide evenly. Unless the step is KSh 1, the draft gives it under "What was
  assumed", and says which plot pays what's left.
- The step belongs to the plan, and New field keeps it. The example has KSh 1, and so does a plan
  that was saved before there were steps. A file with any other step is refused.
- When more plots count than there are members, the highest numbers are *spares*, and keep their
  shares. The Costs tab and the draft give the sum of those, which the cooperative carries until
  they're sold.

### Beacons and the surveyor's sheets

- A beacon stands at each corner of the field, of every plot that counts, and of the water point's
  land. Failed plots and leftovers get none. The field's have its corners' names. The rest are B1,
  B2 and so on, as first met going through the plots by number, and then the water point.
- A plot's corners are where its outline is over 2 cm off straight. A gentle curve keeps enough for
  its outline to be within 2 cm of straight between them.
- Corners share a beacon if they're within 2 cm, or if rounding to the centimetre would list them
  under 2 cm apart. It stands at the field's corner, or else at the first that was met. Sharing
  isn't passed on, so a third corner that's near the second, but over 2 cm from the first, has its
  own beacon.
- A sliver that's too short to be a tail is followed to its tip and back, so a ring can come to a
  beacon twice. A crack that's under 2 mm wide isn't part of an outline. A separate piece of the
  water point gets no beacons if it's as thin as that, or if its corners would all share one.
- A ring's corners go clockwise from the southernmost, and on a tie from the westernmost. A water
  point that's cut in pieces has a ring for each. Any ring round land that isn't its own comes after
  those, marked as left out. Rings of each kind go in order from the south.
- Each side has its length to the centimetre, and its bearing from the map's north to the minute.
  Both are worked from the beacons' places in metres, rounded to the centimetre.
- The table of beacons lists each plot beside its corners, including those of a ring that it leaves
  out. It never lists the water point.
- A plot's sketch shows the road that gives it its frontage. The water point's shows the road that
  it has most boundary on, or else the nearest within 50 m. A name with no room beside its beacon is
  moved away, with a line back to it.
- The box that adds the sheets stays ticked until the page is reloaded, and the browser's own Print
  from the map follows it. With 1,000 plots, the sheets take a few seconds to draw, and come to over
  300 pages.

### Labels on the map

- A picked plot's labels keep off the plots' numbers, where there's room. A length is written over
  its own side if that clears them. Otherwise a label moves up to about 70 pixels, with a line back,
  but not under a handle or out into the map's margin. If there's no such place, as on a phone until
  you zoom in, it covers the number.
- A failed plot's lengths only slide across their sides.

### Saving, replacing and Undo

- A browser that's killed may lose its last minute of changes. A change that's made in a tab which
  has missed another tab's save is dropped, with a notice.
- Before New field, Open or Go back to the example replaces anything but the unchanged example, the
  page asks. You can save the plan to a file and go on, go on without saving, or cancel. A file
  that's refused asks nothing. A new field is asked about once its corners are entered, and
  cancelling goes back to them.
- Proved (`app`): the step that replaces a plan always waits for a go-ahead. That those three use
  that step, that the question is shown, that Cancel stops it, and the saving are only tested.
- A replaced plan comes back as it was, however many changes follow. Of the ordinary changes, Undo
  remembers the last 200. The unchanged example counts as one of those, since **File** can always
  bring it back.
- A change gives up Redo. If that would lose a replaced plan, Undo takes the change back and then
  passes through that plan, before it goes on to older changes.

## The code

It's all in site/src. A module's own tests are beside it.

| Folder | What it has |
|-|-|
| `geometry` | the shapes. Read `tolerances` and `thinness` before you change what's near enough |
| `plan` | what the committee enters, and the facts about every road and field |
| `rules` | the proved rules |
| `roads` | where each road is in the field, its paving, its stretches, and what joins what |
| `layout` | slicing and measuring the plots, and the draft that follows |
| `survey` | the beacons |
| `editing` | turning drags into changes, and Undo's history |
| `map`, `ui` | the drawing, and the page's state and views |
| `rule_tests` | a file for each rule on land, roads and beacons, which tries it on whole plans |
| `testing` | the tests' plans, their steps on the page, and their slow ways to measure |

The slow ways to measure are there to check the page's own, so never merge one with the code that it
checks. The two tapes for a road's width err in opposite directions, and stay apart too.

The page uses Stet's look, data_table, gestures, uploads, icons and widgets. It leaves these:

- **zoomable**, apart from its buttons. It's for a picture with edges, and here a corner can be
  dragged anywhere, so the map uses gestures, as that guide advises.
- **combobox**, for the lists to pick from. They're short or in numbered order, so a plain select,
  which jumps to what's typed, is enough.
- **undo**, which forgets its oldest step even if that's a replaced plan.
- **panes**, since the sidebar has nothing that gains from being wider.
- **data_table's grid**, since the corners need only two fields to a row. The land account and the
  bill are short lists of sums, and not tables.
