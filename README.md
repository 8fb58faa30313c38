# Conveyor Room for Bottles

A web page that turns a filling line's layout into the seconds that each machine can stop before its neighbors must stop too, and into the bottles that a shift makes. It opens on a shampoo line whose filler backs up 48 seconds into a 90-second change of label roll.

It's written in Stet, whose pages are experimental, and has only been tried in Chromium. There's no server. The plan is saved in the browser, and can be downloaded and opened as a file.

    stet run --watch                 # serves it at http://127.0.0.1:8080
    stet prove --thorough
    stet test --thorough --scripts   # needs Node 22.15 or later, and Chromium

## Using it

- **Lay out the line.** Drag machines, belts, bends and holding tables onto the floor, where outlets snap to inlets. Or select a piece, and press a kind to add one after it. When a piece is inserted or resized, everything downstream moves along and stays joined.
- **Choose a bottle size.** Each route between two machines shows its spare room, and how long that takes to fill.
- **Stop a machine.** The timeline shows when the stop reaches the others, and Play shows the bottles queueing and running out. Where a neighbor has to stop, one press puts in a holding table that keeps it running, if one fits. The page says first how many bottles a shift would gain by it, and if it would leave another size worse off. The trial also gives the stop's cost, who holds the line back, and the time to catch up.
- **Read the tables** for the typical stops and their costs, what a shift makes, the count for every size, and the pieces to order, which download as CSV. Its cells are separated by semicolons, for Excel in Brazil, and its sizes have decimal points, as on the page.

## Rules and limits that the owner has settled

- **Traveling bottles only delay a stop downstream,** since the gap in the flow still arrives. Only a table's *reserve*, the share of it that's kept full, covers one. The page shows both times.
- **Each size has one belt speed,** and one rate, for the whole line.
- **A rating below a size's rate is kept, and the line isn't slowed.** That line has no costs, shift figures or gain for that size, and the page names the machine. To get figures, lower the size's rate to the rating.
- **Bottles are counted along a bend's center line,** though oblong ones would touch on its inner side.
- **A suggested table gives up nothing for the chosen size,** and is offered with a warning of what the other sizes lose. So it may widen a table where a higher reserve would do, and it's never longer than the piece that it replaces.
- **The plan is saved in the browser, and the downloaded plan is the backup.** A browser that's killed can lose the last minute of changes, and one that clears its storage loses the plan. A saved plan that can't be read is moved to the key "plan.unread" at the next change, and the page has no way to get it back.
- **A shift's stops are taken as evenly spread and never overlapping,** so bunched stops may cost more. The verdicts and the timeline are for one stop, on a line that has caught up.

These must always hold:

- A click, drag or save changes only what was chosen, as it was shown when it was chosen.
- An entry that's still being typed either takes effect or is refused in words, whichever button is pressed next. Only closing a dialog without saving gives one up.
- The timeline lists no machine twice.

## What a shift loses

Each machine has a top speed, 100 to 200% of a size's rate, and the plan has a shift length, 60 to 720 minutes. New machines get 100%, and older plans open with 100% and 480 minutes. Clearing the floor keeps the shift length.

A machine may also have a rated speed, from its nameplate. "Rated speed (bottles/min)" takes 1 to 3000, or is left empty for none. New machines, the example's and those in older plans have none. It doesn't change the room counts, the verdicts, the timeline, Play, the order or which table is offered.

A line is a chain of machines joined by routes. Each line is figured separately for each size, and each step is rounded down to whole seconds or bottles, except for catching up.

- A machine's *top rate* is the least of its percentage of the rate, what the belts carry with bottles touching, and its rated speed if it has one. Its *surplus* is that less the rate.
- The *time between stops* is the shift, less the time that the line's typical stops take, divided by how many times they happen. With none, it's the whole shift. A trial doesn't change it.
- A machine can make up (time between stops × surplus ÷ rate) seconds.
- A stop's *cost* is the most seconds that any machine stands, as in the timeline, beyond what it can make up, and is never negative. If it's above 0, that machine *holds the line back*. In a tie, it's the one furthest upstream.
- *Catching up* takes the longest that any machine needs for the seconds that it stood beyond the cost: those seconds × rate ÷ surplus, rounded up. If none stood longer than the cost, it's 0.
- A shift loses each typical stop's cost every time it happens, and makes bottles at the rate for the rest. Their share of a shift without stops is rounded down to a tenth of a percent.

A line has none of these figures for a size if it has a flagged route, is a ring, its typical stops take the whole shift or more, or one of its machines is rated below the size's rate. The page gives the first reason that applies, and of several such machines names the one furthest upstream. A machine on no route has none either.

These must always hold:

- A line is never promised more bottles than any one of its machines could handle, at its top rate, in the part of the shift that it isn't standing.
- More spare room, reserve or top speed, with all else the same, never lowers the bottles made.
- A suggested table gains exactly the bottles that it promised.
- A rated speed never raises a top rate, and a plan with none is figured from its top speeds and belts alone.
- Raising a rated speed, or emptying it, never lowers the bottles made.

## The rules, and what's proved

Each rule here is proved, except where it says "only tested". The claims are in site/src/rules, in the files named. Three limits apply to all of them:

- The proofs are about the figures. That the page asks about the right floor, bottle and stop, and prints the answers, is only tested.
- The room counts, verdicts, timeline and suggested tables take every machine as running at the size's rate. If one is rated below that, even "keeps running" may be untrue of the real line.
- It isn't proved that the page always gets an answer, without a panic.

### Routes (piece.stet, route.stet, lines.stet)

- **Only pieces that connect end to end in the direction of flow add capacity.** A route is a chain of pieces whose ends meet, from a machine's outlet to a machine's inlet. A straight piece ends its own length ahead, and a bend a quarter turn to its side.
- **Every route is found, and no conveyor is counted twice.** A route's length is the sum of its conveyors' lengths, and a bend never counts as longer than its arc.
- **Each route is on exactly one line,** and a line ends only where its routes do. Finding which line a given machine is on is only tested.

### Room (room.stet)

- **Capacity is counted in whole bottles, leaving out those already traveling.** A route holds the whole bottles that fit its lane and each row of its tables. The traveling ones are rounded up, to at most a full lane. A table's reserve is its share of its rows, rounded down.
- **The spare room is what's left.** It's never negative, and a lane's spare bottles fit in the gaps between the traveling ones.
- **When a machine stops, the next one still gets the reserve and the traveling bottles.** Here the traveling ones are rounded down.

### Bottles that don't fit (passage.stet, room.stet)

- **A bottle too wide for any piece is flagged for that route,** and the route gets no count. That includes the machines at its two ends. The flag names every piece that's too narrow, and no others.
- **A straight piece or a machine passes a bottle that's no wider than its lane.**
- **A bend passes a bottle only if all of it stays between the rails,** which are half the lane to either side of the radius. The lane that the page asks for is the least that would do, in whole millimeters. Each bottle is taken as a rectangle, so a round or oval one may need a little less. It passes exactly when

      (inner rail's radius + width)² + (length / 2)² ≤ (outer rail's radius)²

### Stops (spread.stet, stoppage.stet)

- **A stop is followed to every joined machine,** both ways, as far as a flagged route or the end of the line. Each of those machines gets a row of the timeline, figured from all the routes on the way to it.
- **The timeline lists no machine twice.** On a ring, one that's halted both ways has one row, from the earlier start to the later end.
- **A machine is said to keep running exactly when the stop is covered:** upstream by the spare room, downstream by the reserve, and on a ring by both.
- **Otherwise its times are on the safe side of the count.** From each side, it's shown as stopping early and standing long, each by under a second. So its restart can be out by that much either way.
- **A verdict is about the next machine,** and comes from the route between the two, unless the stop reaches that machine the other way round a ring. Seconds to spare are rounded down.
- **With no reserve, the next machine downstream stands for the whole stop,** however long the belts are.

### Shifts (shift.stet, bottle.stet)

- **The figures follow the count under "What a shift loses",** from the top rates to the bottles and their share. Each machine stands for just as long as in the timeline. One stop's total for a shift, in Typical stops, is only tested.
- **A line has figures unless one of the four reasons given there applies.** Then it gets the first that does. Of the machines that are rated too low, it names the one furthest upstream.
- **No stop costs more than its length,** and catching up never takes longer than the time between stops.
- **No line is promised more bottles than any of its machines could handle,** at its top rate or its rated speed, in the time that it isn't standing.
- **More spare room, reserve, top speed or rated speed never lowers the bottles made,** or takes a line's figures away, if all else is the same. An empty rated speed counts as the highest. This is about room as it's counted, and by rounding, a slightly longer belt can have one spare bottle fewer.
- **With no rated speeds, only the top speeds and the belts set the top rates,** and no machine is called rated too low. That an older plan opens with none is only tested.

### Suggested tables (remedy.stet, offer.stet)

- **A suggested table covers the stop for the next machine, on that side.** On a ring, the stop may still reach that machine the other way.
- **It overlaps no other piece, and leaves the route joined.** The chosen size loses no spare room or reserve.
- **What other sizes lose is listed,** whenever one of the route's two machines would ride out a shorter stop than before. Both times are given.
- **If a table is needed and none is offered, none would do in place of one belt or table of the route.** That covers every width and reserve, at that piece's length and lane, that gives up no spare room or reserve.
- **Its promise is the shift's bottles with the table in, less those without.** There's a promise whenever the line has figures.
- **An offer is taken only if it still stands:** the same table, in place of the same piece, for the same gain. One that hasn't changed at all is always taken.

It's only tested which of several tables is offered, that a press is judged by the offer that was shown and puts its table on the floor, that the Shift tab then shows the gain, and that the gain is never negative.

### Overlaps and the order (footprint.stet, order.stet, route.stet)

- **No overlap between two pieces is missed,** to the millimeter. The widths of machines and frames are the page's own assumptions. That pieces which are apart aren't flagged is only tested, and two bends whose frames come within 2 mm may be.
- **The order lists just the conveyors that are on a route and not on site.** Each part is listed once, at its own sizes and in the right quantity.
- **A row has a "Check" exactly when one of its pieces overlaps another piece, or is too narrow for one of the plan's sizes.** It names just those pieces and sizes. A piece with both faults counts once. Machines and pieces on site aren't in the order, so an order with no Check doesn't show that every size can run.

The order's sorting, its wording and the CSV file are only tested.

### Forms (plan.stet, shown_stop.stet)

- **Saving a size replaces just the one that its form showed, and only if that's unchanged.** Only a new size's form adds one.
- **A stop's form only ever finds a stop with the values that it showed,** and no change to a stop with other values keeps it from finding one.

That Save then changes that stop and no other, that a size is saved when it should be, and all that happens when a machine has gone, are only tested.

### The rest

**All else is only tested:** snapping and splicing, saving, undo, files, what becomes of an entry that's still being typed, the animation, and all that the page shows. The page tests compare its figures with ones worked out by hand. A belt's spare room is also compared with a model that moves each bottle, the suggested tables with a search of every size on generated layouts, the overlaps with outlines that are slid together, the flags and the order's marks with a model that judges each piece by itself, the costs and the shift with a model that reads the timeline, and the edits with a line that's laid afresh.

**Checked as the page runs:** a plan that's saved or opened has to keep the limits on its sizes and counts, and have no fork or merge, or it isn't read.

## Other things that you'd notice

- Every field that's typed in shows its limits, and a refusal gives them again. Numbers are whole. One that could be read two ways, as "2.500" can in a Brazilian browser, is refused with both readings in place of the limits.
- A refusal can still be read if the press that left its field takes that field away, or gives it a new value, as Undo may. It then stays until it's dismissed. A blank entry's refusal is a toast, which goes by itself.
- A line doesn't fork or merge, and bends are quarter turns. A plan has up to 200 pieces and 12 bottle sizes.
- Machines hold no bottles. Lanes are single file, and tables pack in square rows on both sides of their lane, which is fewer than nested bottles would be.
- A bottle that's exactly as wide as a straight lane passes, and so does one whose corners just touch a bend's rail. The floor's notice names up to three pieces, with the lane that each bend needs. For the largest bottles that can be over the 300 mm that a lane may have.
- Belts that are too slow to carry the rate are flagged as well.
- Overlapping pieces get a warning, and are still counted, since one may run above the other.
- A piece that needs checking is still ordered, and its row is marked whichever size is chosen. A row with both faults reads "Too narrow for 1 L salon. Overlapping: Bend 16".
- Conveyors on no route aren't ordered. One that's marked as on site is ordered again if its size changes.
- A suggested table is sized for the chosen bottle and stop, and may not cover that stop for the other sizes. Its width goes up in steps of 100 mm, unless only one in between would fit.
- Pressing a suggested table first makes an entry that's still being typed take effect. If that changes the table or its promise, no table goes in, the page says that the offer has changed, and the next press takes the new one. A table's length and lane count, though the button doesn't give them. The warnings about other sizes don't.
- If that entry is refused, the page says just what Tab would have made it say, the field keeps its value, and the same press puts the table in.
- On a line that's laid out as a ring, a stop goes round once each way, and the two ways are timed separately. A machine that's halted both ways reads "Halted from both sides" in the timeline, from the earlier start to the later end. It may run for part of that time, as Play shows on the floor. Resizing or inserting a piece opens the ring.
- A drag from the catalog adds nothing if it's ended by Escape, or let go anywhere but on the floor or its own button. Let go on its button, a mouse drag counts as a click, unless it has been over the floor.
- A drag that finds no place that the floor allows, as on a full floor, says why at the drop. One that's given up says nothing.
- A double click on any Remove takes away one thing.
- If a stop or size has been changed or removed since its form was opened, as in another tab, Save changes nothing, and the form stays open and says why. Opening it again shows the current values. Changes to anything else don't block Save, and nor does one that has been undone. If a stop's machine has gone, the form lets you choose another.
- Stops have no numbers. So if a machine has two that are identical and another tab removes one, an open form of either may be refused.
- The Shift tab gives a ring as "A → A", and has no row for a machine that's on no route.
- With a machine rated below a size's rate, the verdicts and the timeline still take the line as running at that rate, and a table is still offered, with no gain given.
- A stop happens as many times a shift as was entered, whatever the shift's length.
- A table's gain comes from the line's typical stops, even if the table was sized for some other stop in the trial.
- Keeping a table fuller trades spare room for reserve, so that can lower the bottles made.
- A new straight piece is cut to fit a gap, unless that's under 100 mm. Join closes those.
- The floor's keys act on the selected piece, and do nothing while another piece has the focus. With nothing selected, they pan and zoom.
- Undo goes back 200 steps, and lasts until a reload, or until another tab changes the plan. So the page asks before the example, an empty floor or a file replaces a plan that's been worked on.

## The code

site/src/rules has the counting and geometry, with no vars or views. site/src/state has what's open, selected, dragged or playing, and site/src/views draws it. The styles are in site/styles. saved/ records the layout of a saved plan, and `stet accept` updates it.

The page uses Stet's look, data_table, gestures, undo, uploads, icons, dialog, menus, shortcuts, tabs, toasts and tooltips, and zoomable's buttons. It leaves out zoomable's frame, which is for a picture with edges and would take the drags that move pieces, and panes, since the page scrolls and becomes one column on a phone.
