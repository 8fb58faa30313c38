# Conveyor Room for Bottles

A web page that turns a filling line's layout into the seconds that each machine can stop before its neighbors must stop too, and into the bottles that a shift makes. It opens on a shampoo line whose filler backs up 48 seconds into a 90-second change of label roll.

It's written in Stet, whose pages are experimental, and has only been tried in Chromium. There's no server. The plan is saved in the browser, and can be downloaded and opened as a file.

    stet run --watch                 # serves it at http://127.0.0.1:8080
    stet prove --thorough
    stet test --thorough --scripts   # needs Node 22.15 or later, and Chromium

## Open question for the owner

**What should a shift make when a machine is rated below a size's rate,** such as a labeler rated at 100 on the 200 ml size, which runs at 120? For now the rating is kept, and that line gets no shift figures for that size, with the machine named. Counting on with a surplus below 0 would promise 46300 bottles from a labeler that can handle 46050, and would have a 90-second stop cost 218. To get figures, lower the size's rate to the rating. Slowing the line automatically would change its room counts and timeline too.

## Using it

- **Lay out the line.** Drag machines, belts, bends and holding tables onto the floor, where outlets snap to inlets. Or select a piece, and press a kind to add one after it. When a piece is inserted or resized, everything downstream moves along and stays joined.
- **Choose a bottle size.** Each route between two machines shows its spare room, and how long that takes to fill.
- **Stop a machine.** The timeline shows when the stop reaches the others, and Play shows the bottles queueing and running out. Where a neighbor has to stop, one press puts in a holding table that keeps it running, if one fits. The page says first how many bottles a shift would gain by it, and if it would leave another size worse off. The trial also gives the stop's cost, who holds the line back, and the time to catch up.
- **Read the tables** for the typical stops and their costs, what a shift makes, the count for every size, and the pieces to order, which download as CSV. Its cells are separated by semicolons, for Excel in Brazil, and its sizes have decimal points, as on the page.

## Rules and limits that the owner has settled

- **Traveling bottles only delay a stop downstream,** since the gap in the flow still arrives. Only a table's *reserve*, the share of it that's kept full, covers one. The page shows both times.
- **Each size has one belt speed,** and one rate, for the whole line.
- **Bottles are counted along a bend's center line,** though oblong ones would touch on its inner side.
- **A suggested table gives up nothing for the chosen size,** and is offered with a warning of what the other sizes lose. So it may widen a table where a higher reserve would do, and it's never longer than the piece that it replaces.
- **The plan is saved in the browser, and the downloaded plan is the backup.** A browser that's killed can lose the last minute of changes, and one that clears its storage loses the plan. A saved plan that can't be read is moved to the key "plan.unread" at the next change, and the page has no way to get it back.
- **A shift's stops are taken as evenly spread and never overlapping,** so bunched stops may cost more. The verdicts and the timeline are for one stop, on a line that has caught up.

## What a shift loses

Each machine has a top speed, 100 to 200% of a size's rate, and the plan has a shift length, 60 to 720 minutes. New machines get 100%, and older plans open with 100% and 480 minutes. Clearing the floor keeps the shift length.

A machine may also have a rated speed, from its nameplate. "Rated speed (bottles/min)" takes 1 to 3000, or is left empty for none. New machines, the example's and those in older plans have none. It doesn't change the room counts, the verdicts, the timeline, Play, the order or which table is offered.

A line is a chain of machines joined by routes. Each line is figured separately for each size, and each step is rounded down to whole seconds or bottles, except for catching up.

- A machine's *top rate* is the least of its percentage of the rate, what the belts carry with bottles touching, and its rated speed if it has one. Its *surplus* is that less the rate.
- The *time between stops* is the shift, less the time that the line's typical stops take, divided by how many times they happen. With none, it's the whole shift. A trial doesn't change it.
- A machine can make up (time between stops × surplus ÷ rate) seconds.
- A stop's *cost* is the most seconds that any machine stands, as in the timeline, beyond what it can make up, and is never negative. If it's above 0, that machine *holds the line back*. In a tie, it's the one furthest upstream.
- *Catching up* takes the longest that any machine needs for the seconds that it stood beyond the cost: those seconds × rate ÷ surplus, rounded up. If none stood longer than the cost, it's 0.
- A shift loses each typical stop's cost every time it happens, and makes bottles at the rate for the rest. Their share of a shift without stops is rounded down to a tenth of a percent.

A line has none of these figures for a size if it has a flagged route, is a ring, its typical stops take the whole shift or more, or one of its machines is rated below the size's rate. The page gives the first reason that applies, and of several such machines names the one furthest upstream. A machine on no route has none either.

These must always hold:

- A line is never promised more bottles than any one of its machines could handle, at its top rate, in the part of the shift that it isn't standing.
- More spare room, reserve or top speed, with all else the same, never lowers the bottles made.
- A suggested table gains exactly the bottles that it promised.
- A rated speed never raises a top rate, and a plan with none is figured from its top speeds and belts alone.
- Raising a rated speed, or emptying it, never lowers the bottles made.

## The rules, and what's proved

The claims are in site/src/rules. They cover the calls that return, and it isn't proved that the page never panics. They stop at the figures: that the page passes in the right floor, bottle and stop, and prints what comes back, is only tested.

**Only pieces that connect end to end in the direction of flow add capacity** (piece.stet, route.stet). It's proved that a straight piece ends its own length ahead, and a bend a quarter turn to its side. Every route is a chain of pieces whose ends meet, from a machine's outlet to a machine's inlet. Every such chain is found once, and no conveyor is on two routes or twice on one. A route's length is the sum of its conveyors', and a bend is never counted as longer than its arc.

**Capacity is counted in whole bottles, leaving out those already traveling** (room.stet). It's proved that a route holds just the whole bottles that fit its lane and each of its tables' rows, that the traveling ones are rounded up, to at most a full lane, and that each table's reserve is its share of those rows, rounded down. The spare room is what's left. It's never negative, and a lane's spare bottles fit in the gaps between the traveling ones. The bottles that still arrive downstream are the reserve and the traveling ones, there rounded down.

**A bottle too wide for any piece is flagged for that route** (passage.stet, room.stet). A straight piece or a machine passes a bottle that's no wider than its lane. A bend's rails are half its lane to either side of its radius, and it passes a bottle exactly when

    (inner rail's radius + width)² + (length / 2)² ≤ (outer rail's radius)²

That takes each bottle as a rectangle, so a round or oval bottle may need a little less lane. It's proved that a piece is called too narrow exactly by this rule, that all of a bottle that passes a bend is between its rails, and that the lane that's asked for is the least that would do, in whole millimeters. A route is flagged as too narrow exactly when the bottle can't pass one of its conveyors or its two machines, the flag names all of those pieces and no others, and a flagged route gets no count. That the red outlines, the notice and the tables all show this one answer is only tested.

These are proved too:

- **A stop reaches every joined machine,** once in each direction, until a flagged route or the end of the line (spread.stet, stoppage.stet). Each gets the sum of the routes on the way, and a row of the timeline. It's said to keep running exactly when the spare room covers the stop, or downstream the reserve, and on a ring only when both do. Otherwise the start and the length of its halt err on the safe side of the count, by under a second. The end is their sum, so it can be out by that much either way.
- **A verdict is about the next machine, and comes from the route between the two,** unless the stop comes round a ring and halts it from the other side. Its seconds to spare are rounded down. With no reserve, the next machine downstream stands for the whole stop, however long the belts are.
- **The order lists just the routes' conveyors that aren't on site,** with each part once, at its own sizes and in the right quantity (order.stet, route.stet). Sorting and wording the list, and the CSV file, are only tested.
- **A row of the order has a "Check" exactly when one of its pieces is too narrow for a size of the plan, or is among those found to overlap** (order.stet). How overlaps are found is below. It has just the sizes that can't pass, in the plan's order, and just its own ordered pieces that overlap. A piece with both faults counts once among those that need checking. The words, that the page passes in every size and every overlap, and that the list and the file print them, are only tested.
- **A suggested table covers the stop** (remedy.stet). Once it's put in, the route is still joined, and has lost no spare room or reserve for the chosen size. It overlaps no other piece. Wherever another size would ride out a shorter stop than before, that's listed, with both times. Which of several tables is offered, and that the floor accepts it, are only tested.
- **If a table is needed and none is offered, none would do.** That covers every width and every reserve, in place of any one belt or table of the route, at that piece's length and lane, and giving up no spare room or reserve.
- **Each route is on exactly one line, and a line stops only where its routes do** (lines.stet). Finding which line a given machine is on is only tested.
- **A shift's figures follow the count above** (shift.stet, bottle.stet). That's the top rates, the time between stops, each cost, who holds the line back, catching up, the time lost, the bottles and their share. The machines that are counted, and how long each stands, are the timeline's. A line gets figures exactly when none of the four reasons applies, and otherwise the first that does. A machine that's named as rated too low is so, and none upstream of it is. No stop costs more than its length, and catching up never takes longer than the time between stops. A stop's total for a shift, in Typical stops, is only tested.
- **No line is promised more bottles than one of its machines could handle,** at its top rate or at its rated speed, in the part of the shift that it isn't standing.
- **More spare room, reserve, top speed or rated speed never lowers the bottles made,** nor takes a line's figures away. That compares two lines that have the same stops, size and shift, where no route or machine of the second has less of any of the four. An empty rated speed counts as the highest.
- **On a line with no rated speeds, each top rate is the lesser of the percentage and what the belts carry,** and no machine is called rated too low. That an older plan opens with none is only tested.
- **A table's promise is the shift's bottles with the table in, less those without** (remedy.stet). It's worked out on the floor that the press makes, and there's none exactly when the line has no figures. That the Shift tab then shows that many more, and that the gain is never negative, are only tested.
- **Comparing two pieces never misses an overlap** (footprint.stet). That's to the millimeter, with a bend as a quarter of a ring, and every pair on the floor is compared. The widths of machines and frames are the page's own assumptions. That pieces which are apart aren't flagged is only tested, and two bends whose curved frames come within 2 mm may be.

**All else is only tested:** snapping and splicing, saving, undo, files, the animation, and all that the page shows. The page tests compare its figures with ones worked out by hand. A belt's spare room is also compared with a model that moves each bottle, the suggested tables with a search of every size on generated layouts, the overlaps with outlines that are slid together, the flags and the order's marks with a model that judges each piece by itself, the costs and the shift with a model that reads the timeline, and the edits with a line that's laid afresh.

**Checked as the page runs:** a plan that's saved or opened has to keep the limits on its sizes and counts, and have no fork or merge, or it isn't read.

## Other things that you'd notice

- Every field that's typed in shows its limits, and a refusal gives them again. Numbers are whole.
- A line doesn't fork or merge, and bends are quarter turns. A plan has up to 200 pieces and 12 bottle sizes.
- Machines hold no bottles. Lanes are single file, and tables pack in square rows on both sides of their lane, which is fewer than nested bottles would be.
- A bottle that's exactly as wide as a straight lane passes, and so does one whose corners just touch a bend's rail. The floor's notice names up to three pieces, with the lane that each bend needs. For the largest bottles that can be over the 300 mm that a lane may have.
- Belts that are too slow to carry the rate are flagged as well.
- Overlapping pieces get a warning, and are still counted, since one may run above the other.
- A piece that needs checking is still ordered, and its row is marked whichever size is chosen. A row with both faults reads "Too narrow for 1 L salon. Overlapping: Bend 16".
- Conveyors on no route aren't ordered. One that's marked as on site is ordered again if its size changes.
- A suggested table is sized for the chosen bottle and stop, and may not cover that stop for the other sizes. Its width goes up in steps of 100 mm, unless only one in between would fit.
- On a line that's laid out as a ring, a stop goes round once each way, and the two ways are timed separately. A machine that's halted from both sides, or from neither, has two rows in the timeline. Resizing or inserting a piece opens the ring.
- A drag that finds no place that the floor allows, as on a full floor, says why at the drop. One that's given up says nothing.
- The Shift tab gives a ring as "A → A", and has no row for a machine that's on no route.
- With a machine rated below a size's rate, the verdicts and the timeline still take the line as running at that rate, and a table is still offered, with no gain given.
- A stop happens as many times a shift as was entered, whatever the shift's length.
- A table's gain comes from the line's typical stops, even if the table was sized for some other stop in the trial.
- Keeping a table fuller trades spare room for reserve, so that can lower the bottles made.
- A new straight piece is cut to fit a gap, unless that's under 100 mm. Join closes those.
- The floor's keys act on the selected piece, and do nothing while another piece has the focus. With nothing selected, they pan and zoom.
- Undo goes back 200 steps, and lasts until a reload, or until another tab changes the plan. So the page asks before the example, an empty floor or a file replaces a plan that's been worked on.

## The code

site/src/rules has the counting and geometry, with no vars or views. site/src/state has what's open, selected, dragged or playing, and site/src/views draws it. The styles are in site/styles. saved/ records the layout of a saved plan, and `stet accept` updates it.

The page uses Stet's look, data_table, gestures, undo, uploads, icons, dialog, menus, shortcuts, tabs, toasts and tooltips, and zoomable's buttons. It leaves out zoomable's frame, which is for a picture with edges and would take the drags that move pieces, and panes, since the page scrolls and becomes one column on a phone.
