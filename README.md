# Conveyor Room for Bottles

This web page is for an engineer who lays out a filling line. It works out how long each machine can stop before its neighbors must, and what the stops cost a shift. It also suggests holding tables, and lists the pieces to order.

It has no server, and has only been tried in Chromium. It's written in Stet, whose pages are experimental. To start it, run this with Node 22.15 or later, and open http://127.0.0.1:8080.

    stet run --watch

## Keeping the filler running

A first visit shows a shampoo line, with the 200 ml bottle chosen. The **Plan** menu can bring that example back.

1. Look at the *trial*, the panel that stops one machine. It has the labeler stopped for "New label roll, 90 s", and says "Filler backs up after 48 s". The conveyors between the two read "96 spare · 48 s". Press **Play** to watch them fill.
2. Open the **Shift** tab. A shift makes 56316 bottles of 200 ml, or 97.7% of a shift without stops.
3. The plant already has this line, so open **Pieces to order** and press **Mark all as on site**.
4. In the trial, press **Swap Belt 8 for a table 0.4 m wide**, which promises 616 more bottles. The trial now says "Filler keeps running", with 18 s to spare.
5. Open **Shift** again. It makes 56932 bottles, or 98.8%.
6. Open **Pieces to order** again. It lists one holding table of 1.2 m × 0.4 m. Press **Download CSV** to get the order.

For a line of your own, drag pieces onto the floor, where outlets snap to inlets. Or select a piece, and press a kind to add one after it. Enter your stops under **Typical stops**, and your bottles under **Bottle sizes**.

Below, a *route* is the conveyors from one machine to the next, and a *line* is a chain of machines joined by routes. A table's *reserve* is the share of it that's kept full.

## Rules that must always hold

These are proved:

- Only pieces that connect end to end in the direction of flow add capacity.
- Capacity is counted in whole bottles, leaving out those already traveling.
- A bottle too wide for any piece of a route, or for a machine at either end, is flagged for that route, which gets no count.
- The timeline lists no machine twice.
- A line is never promised more bottles than any of its machines could handle, at its top rate or rated speed, in the time that it isn't standing.
- With all else the same, more spare room, reserve, top speed or rated speed never lowers the bottles made, or takes a line's figures away. An empty rated speed counts as the highest.
- A rated speed never raises a top rate, and a plan with none is figured from its top speeds and belts alone.

These are only tested, apart from what's proved under "Suggested tables" and "Forms":

- A suggested table gains exactly the bottles that it promised, and never loses any.
- A click, drag or save changes only what was chosen, as it was shown when it was chosen.
- An entry that's still being typed either takes effect or is refused in words, whichever button is pressed next. Only closing a dialog without saving gives one up.

## What's proved, and what's only tested

**A rule below is only tested unless it's said to be proved.** The proofs are about the figures. It's only tested that the page asks about the right floor, bottle and stop, and prints the answers, and it isn't proved that it never panics.

The tests compare the page with figures worked out by hand. Slow, plain models also check the spare room, flags, suggested tables, overlaps, order, shift and edits.

## The other rules and limits

### The floor

- A plan has up to 200 pieces and 12 bottle sizes, and a line doesn't fork or merge. Bottles aren't drawn if the routes hold over 15,000.
- When a piece is inserted or resized, everything downstream moves along and stays joined, though a ring opens.
- A new straight piece is cut to fit a gap, unless that's under 100 mm. Join closes those.
- A drag from the catalog adds nothing if it's ended by Escape, or let go off the floor. But a mouse that's let go on its own button, and hasn't been over the floor, counts as a click.
- A drag that finds no place on the floor says why at the drop, unless it's given up.
- The floor's keys act on the selected piece, unless another has the focus. With nothing selected, they pan and zoom.
- Overlapping pieces get a warning, and are still counted, since one may run above the other. The widths of machines and frames are assumed, and two bends within 2 mm of each other may be flagged.
- It's proved that no overlap between two outlines is missed. But outlines round an odd width down, so an overlap of 1 mm can then be missed.

### Routes and room

Each size has one belt speed and one rate for the whole line. Machines hold no bottles. Lanes are single file, and are counted along a bend's center line, though oblong bottles would touch on its inner side. Tables pack in square rows on both sides of their lane, without nesting.

These are proved:

- A straight piece ends its own length ahead, and a bend a quarter turn to its side. A route is as long as its conveyors together, and a bend never counts as longer than its arc.
- Every route is found, and no conveyor is counted twice. Each route is on exactly one line, which ends only where its routes do. Finding a given machine's line is only tested.
- A route holds the whole bottles that fit its lane and each row of its tables. The traveling ones are rounded up, to at most a full lane, and a reserve is rounded down.
- The spare room is what's left. It's never negative, and a lane's spare bottles fit between the traveling ones.

So a slightly longer belt can have one spare bottle fewer, and a fuller table trades spare room for reserve. Either can lower the bottles made.

### Bottles that don't fit

These are proved:

- A flag names just the pieces that are too narrow. If none is, the route is still flagged when the belts are too slow for the rate.
- A straight piece or a machine passes a bottle that's no wider than its lane.
- A bend's rails are half the lane to either side of its radius. It passes a bottle exactly when (inner rail's radius + width)² + (length / 2)² ≤ (outer rail's radius)², which keeps all of it between the rails.
- The lane that the page asks for is the least that would do, in whole millimeters.

Each bottle is taken as a rectangle, so a round or oval one may need a little less. The floor's notice names up to three pieces, with the lane that each bend needs, even if that's over the 300 mm that a lane may have.

### One stop

The trial is for one stop, on a line that has caught up. Until you choose, it takes the machine that spends the most time stopped. It follows a chosen stop through edits, and if that's removed, it guesses among the machine's others.

These are proved:

- A stop is followed both ways, as far as a flagged route or the end of the line. Each machine on the way gets a row of the timeline, figured from all the routes that lead to it. A verdict is about the next machine.
- A machine is said to keep running exactly when the stop is covered, upstream by the spare room and downstream by the reserve. Traveling bottles, here rounded down, only delay a stop downstream. So with no reserve, the next machine there stands for the whole stop.
- From each side, a machine is shown as stopping early and standing long, each by under a second, so its restart can be out by that much. Seconds to spare are rounded down.
- On a ring, a stop goes round once each way, and a machine keeps running only if both ways are covered. If neither is, its row runs from the earlier start to the later end.

That row reads "Halted from both sides", though the machine may run for part of the time, as Play shows.

### A shift

A shift lasts 60 to 720 minutes. Each machine has a *top speed*, of 100 to 200% of a size's rate, and may have a *rated speed* from its nameplate, of 1 to 3000 bottles a minute. A new machine has 100% and no rated speed. An older plan that lacks these opens with the same, and with 480 minutes.

A stop happens as often as was entered, whatever the shift's length. Stops are taken as evenly spread and never overlapping, so bunched stops may cost more.

Each line is figured separately for each size. So a line that's broken in two can show more bottles than a whole one. It's proved that the figures follow these steps, each rounded down except for catching up, but one stop's total for a shift is only tested.

- A machine's *top rate* is the least of its top speed, what the belts carry with bottles touching, and any rated speed. Its *surplus* is that less the rate.
- The *time between stops* is the shift, less the time that the line's typical stops take, divided by how often they happen. With none, it's the whole shift.
- A machine can make up (time between stops × surplus ÷ rate) seconds.
- A stop's *cost* is the most seconds that any machine stands, as in the timeline, beyond what it can make up. It's from 0 to the stop's length. If it's above 0, that machine *holds the line back*, and a tie goes upstream.
- *Catching up* takes the longest that any machine needs for the seconds that it stood beyond the cost, which is those seconds × rate ÷ surplus, rounded up. It's from 0 to the time between stops.
- A shift loses each typical stop's cost every time it happens, and makes bottles at the rate for the rest. Their share of a shift without stops is given to a tenth of a percent.

It's also proved that a line has these figures unless it has a flagged route, it's a ring, its typical stops take the whole shift, or a machine is rated below the size's rate. It gets the first reason that applies, and the first such machine is named. The Shift tab gives a ring as "A → A". A machine on no route has no figures, and no row there.

A rating below a size's rate is kept, and the line isn't slowed. The room counts, verdicts, timeline and choice of table ignore ratings, so on such a line even "keeps running" may be untrue. To get figures, lower the size's rate to the rating.

### Suggested tables

A table is offered in place of one belt or table of the route, at that piece's length and lane. These are proved:

- It covers the stop for the next machine, on that side. On a ring, the stop may still come the other way.
- It leaves the route joined, and overlaps no other outline. The chosen size loses no spare room or reserve, so a table may be widened where a higher reserve would do.
- If a table is needed and none is offered, no width and reserve would do on those terms.
- What another size loses is listed, with both times, whenever one of the route's two machines would ride out a shorter stop than before.
- Whenever the line has figures, the promise is the shift's bottles with the table in, less those without. So it comes from the typical stops, whichever stop the table was sized for.
- An offer is taken only if it's still the same table, in place of the same piece, for the same gain. One that hasn't changed at all is always taken.

A table may not cover the stop for other sizes. Its width goes up in steps of 100 mm, unless only one in between would fit. Which of several tables is offered is only tested.

A press first makes an entry that's still being typed take effect. If that changes the gain or the table, even its length or lane, no table goes in, the page says so, and the next press takes the new offer. A change to the warnings doesn't stop the press, and nor does a refused entry.

### The order

These are proved:

- The order lists just the conveyors that are on a route and not on site. Each part is listed once, at its own sizes and in the right quantity.
- A row has a "Check" exactly when one of its pieces is flagged as overlapping, or is too narrow for any of the plan's sizes. It names just those pieces and sizes, and a piece with both faults counts once.

A row with both reads "Too narrow for 1 L salon. Overlapping: Bend 16". Machines and pieces on site aren't listed, so an order with no Check doesn't show that every size can run. A piece on site is ordered once it's resized, even if its size is put back, and one that's taken out isn't reused.

The CSV has semicolons between cells, for Excel in Brazil, and decimal points in its sizes. It doesn't say that conveyors on no route are left out.

### Fields

- Every field that's typed in shows its limits, and numbers are whole. However the field is left, a refusal gives the limits again, and the old value stays.
- In a Brazilian browser, "2.500" is refused with both readings in place of the limits. In an English one, "2,500" is taken as 2500, and the field goes on showing what was typed.
- If the press that left a field takes it away or gives it a new value, its refusal stays until it's dismissed. A blank entry's refusal is a toast, which goes by itself.

### Forms

- If a stop or size has been changed or removed since its form was opened, as in another tab, Save changes nothing, and the form stays open and says why. Opening it again shows the current values. If a stop's machine has gone, the form lets you choose another.
- Other changes don't block Save, and nor does one that's been undone. But if another tab removes one of two identical stops, an open form of either may be refused.
- It's proved that saving a size replaces just the one that its form showed, and only if that's unchanged. Only a new size's form adds one. That it's saved when it should be is only tested.
- It's proved that a stop's form only finds a stop with the values that it showed, and still finds one whatever happens to stops with other values. What Save then does is only tested.

### Saving and Undo

- The plan is saved in the browser, and a downloaded plan is the backup. A browser that's killed can lose the last minute of changes, and one that clears its storage loses the plan.
- Whenever a plan is read, it's checked against the limits, and for forks and merges. But a misspelled field in a hand-edited file is dropped without a word.
- A saved plan that can't be read is moved to the key "plan.unread" at the next change, and the page can't get it back.
- Undo goes back 200 steps, and lasts until a reload, or until another tab changes the plan. So the page asks before the example, an empty floor or a file replaces your work. An empty floor keeps the sizes and the shift's length.
- Undoing a size's new name chooses the first size, and Undo after Open can leave the plan out of view.
- A double click on any Remove takes away one thing.

## Working on the code

A change has to pass both of these, and the tests need Chromium.

    stet prove --thorough
    stet test --thorough --scripts

site/src/rules has the counting and geometry, with their claims. site/src/state has what's open, selected, dragged or playing, and site/src/views draws it, with the styles in site/styles. The tests share rules/samples.tests and views/steps.tests. Keeping a refusal depends on how Stet times its notices, so watch views/entries.tests after an upgrade. saved/ records the layout of a saved plan, and `stet accept` updates it.

The page uses Stet's look, data_table, gestures, undo, uploads, icons, dialog, menus, shortcuts, tabs, toasts and tooltips, and zoomable's buttons. It leaves out zoomable's frame, which would take the drags that move pieces, and panes, since the page scrolls and becomes one column on a phone.
