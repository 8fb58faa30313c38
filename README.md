# Conveyor Room for Bottles

A web page that turns a filling line's layout into the seconds that each machine can stop before its neighbors must stop too. It opens on a shampoo line whose filler backs up 48 seconds into a 90-second change of label roll.

It's written in Stet, whose pages are experimental, and has only been tried in Chromium. There's no server. The plan is saved in the browser, and can be downloaded and opened as a file.

    stet run --watch                 # serves it at http://127.0.0.1:8080
    stet prove --thorough
    stet test --thorough --scripts   # needs Node 22.15 or later, and Chromium

## Using it

- **Lay out the line.** Drag machines, belts, bends and holding tables onto the floor, where outlets snap to inlets. Or select a piece, and press a kind to add one after it. When a piece is inserted or resized, everything downstream moves along and stays joined.
- **Choose a bottle size.** Each route between two machines shows its spare room, and how long that takes to fill.
- **Stop a machine.** The timeline shows when the stop reaches the others, and Play shows the bottles queueing and running out. Where a neighbor has to stop, one press puts in a holding table that keeps it running, if one fits.
- **Read the tables** for the typical stops, the count for every size, and the pieces to order, which download as CSV.

## Open questions about the brief

- **Do traveling bottles protect the machine downstream?** Here they only delay a stop, since the gap in the flow still arrives. That machine rides out a stop only on a table's *reserve*, the share of it that's kept full. The page shows both times.
- **Can belts run at different speeds?** Here each bottle size has one rate and one belt speed for the whole line.
- **How does the line recover?** That isn't modeled. Each stop starts from a line that has caught up, so the totals for a shift are too hopeful if stops come close together.

## The rules, and what's proved

The claims are in site/src/rules. They cover the calls that return, and it isn't proved that the page never panics.

**Only pieces that connect end to end in the direction of flow add capacity** (route.stet). It's proved that every route is such a chain, from a machine's outlet to a machine's inlet, that every such chain is found, and that no conveyor is on two machines' routes or twice on one. Where a piece's outlet lies is only tested.

**Capacity is counted in whole bottles, leaving out those already traveling** (room.stet). It's proved that a route holds just the whole bottles that fit its lane and its tables' rows, that the traveling ones are rounded up, to at most a full lane, and that the spare room is what's left after those and the reserve. It's never negative, a lane's spare bottles fit in the gaps between the traveling ones, and a bend is never counted as longer than its arc. Adding up a route's length, sizing a reserve, and adding that to the bottles that still arrive downstream, are only tested.

**A bottle too wide for any piece is flagged for that route** (room.stet). It's proved that a route is flagged as too narrow exactly when the bottle is wider than the lane of one of its conveyors or its two machines, that just the narrow conveyors are named, and that a flagged route gets no count.

These are proved too:

- Each machine that a stop is shown to reach gets the sum of the routes on the way. It's said to keep running exactly when that covers the stop, and otherwise its times err on the safe side of the count, by under a second (spread.stet). That no machine is left out, and that each direction uses the right count, are only tested.
- Given the routes' conveyors, the order list has each part that isn't on site once, with the right quantity (order.stet).
- A suggested table has the same inlet and outlet as the piece that it replaces, and takes no spare room or reserve away (remedy.stet). That it covers the stop and overlaps nothing is only tested.

**All else is only tested:** snapping and the other edits, overlaps, saving, undo, files, the animation, and all that the page shows. The page tests compare its figures with ones worked out by hand, and a belt's spare room is also compared with a model that moves each bottle.

## Other things that you'd notice

- A line doesn't fork or merge, and bends are quarter turns. A plan has up to 200 pieces and 12 bottle sizes.
- Machines hold no bottles. Lanes are single file, and tables pack in square rows on both sides of their lane, which is fewer than nested bottles would be.
- A bottle that's exactly as wide as a lane passes. Belts that are too slow to carry the rate are flagged as well.
- Overlapping pieces get a warning, and are still counted, since one may run above the other.
- Conveyors on no route aren't ordered. One that's marked as on site is ordered again if its size changes.
- A suggested table is sized for the chosen bottle and stop, so check the other sizes afterward.
- Undo lasts until a reload, or until another tab changes the plan.

## The code

site/src/rules has the counting and geometry, with no vars or views. site/src/state has what's open, selected, dragged or playing, and site/src/views draws it. The styles are in site/styles. saved/ records the layout of a saved plan, and `stet accept` updates it.

The page uses Stet's look, data_table, gestures, undo, uploads, icons, dialog, menus, shortcuts, tabs, toasts and tooltips, and zoomable's buttons. It leaves out zoomable's frame, which is for a picture with edges and would take the drags that move pieces, and panes, since the page scrolls and becomes one column on a phone.
