# Reviews

## 2027-01-08, at 482ca62

I drove the built page in Chromium by mouse, keys and touch, in English and Brazilian Portuguese. I tried rated speeds around a size's rate, odd and half-typed entries, double clicks, undo, drags, two tabs, rings, full storage, the CSV, and files that were cut short, doubled or opened twice. On 120 random lines, the costs, catching up and the Shift tab agreed with a model written from README.md, and all 74 tables that I put in covered their stop and gained what they promised. On floors of 200 pieces and 12 sizes, no step took over 1.3 s. I found no fault in the count.

### Bugs, worst first

Each starts from the example, with 200 ml chosen.

**1. A double click on a stop's Remove button removes the machine's next stop too.**
- Input: in Typical stops, double-click Remove on "New label roll".
- Right: only that stop goes, and the shift makes 57156 bottles. The other was never chosen, and a double click on any other stop of the example, or on the 200 ml size, removes just the one.
- Seen: "Torn label web" goes as well, with no notice, and the shift makes 57360. Undo brings it back, if someone notices before a reload.

**2. A stop that's changed in two tabs becomes two stops, and both are counted.**
- Input: open "Change New label roll" in two tabs. In the second, set 100 seconds and save. Then in the first, set 12 times a shift and save.
- Right: there's still one "New label roll", since nobody added a stop. The shift makes 56148 if the last save wins, or 55908 with both changes. A refusal that keeps the form open would do too.
- Seen: the form closes with no notice, and the labeler has two, of 100 s × 10 and 90 s × 12. That's 22 rolls a shift, and the shift makes 55012.

**3. In a Brazilian browser, a number with a thousands point is refused without the field's limits.** This one is small, and nothing is saved wrongly.
- Input: with the browser in pt-BR, enter "1.200" as the labeler's rated speed, or "2.500" as its length.
- Right: it's taken, or refused with the limits, as README.md says of every refusal.
- Seen: "That could be two numbers. Write 1200 or 1.2." It has no limits, and offers a fraction, which no field takes.

### Gaps for the owner to decide

These follow README.md or the ticket, but could mislead someone.

- **A verdict can be green on a line that can't keep up.** Put in the table for Belt 8, and rate the labeler at 60. The page says "Filler keeps running. It has 18 s to spare", though at 120 a minute the filler fills that room in under 4 minutes with no stop at all. Only the costs and the Shift tab mention the rating. This belongs with README.md's open question.
- **An order with no Check doesn't mean that every size can run.** Press "Mark all as on site", and it says "There's nothing to order", while Bend 16 still jams the 1 L salon. A machine that's too narrow gets no Check either. The floor's notice names them only while that size is chosen.
- **On a ring, a suggested table may not keep its machine running.** Lay out a filler, a 3 m belt and a labeler, with four right bends of 2 m radius and a 7 m belt leading back, and stop the labeler for 90 s. With the upstream table in, the filler still stands for 90 s, from its other side. The page says so only after the press. It takes both tables.
- **A longer belt can make fewer bottles,** since the places are rounded down and the traveling bottles up. With Belt 6 at 2871 mm the shift makes 56316, and at 2900 mm it makes 56294.
- **A shorter shift keeps all its stops.** At 60 minutes the example still has 10 roll changes, and makes 52.6%. The Shift tab doesn't say that the counts need changing.
- **A saved plan that can't be read can't be got back from the page.** With one cut short, the page warns and shows the example. The next change moves it to "plan.unread".

## 2027-01-08, second review, at bd3ad91

The code is as it was for the review above. I didn't retry its bugs, and looked elsewhere, on the built page in Chromium. I tried drags that are given up, entries that are still being typed when something else is pressed, Undo in dialogs and after removals, Back and a frozen tab while another tab saves, blocked storage, hand-edited files, odd numbers and names, a table's second page, a phone, and the bottles that Play draws on the example. Over about 2000 random clicks, keys and drags there was no panic, each route's spare room or flag agreed with a separate model, and Undo and Redo went all the way back and forth. With 200 bends packed 3 mm apart, a nudge took 1.2 s. I found no fault in the count.

### Bugs, worst first

Each starts from the example, with 200 ml chosen.

**1. A mouse drag from the catalog that's given up before it reaches the floor still adds the piece.**
- Input: select Belt 6. Press "Holding table", drag it up to the page's title without crossing the floor, and let go.
- Right: nothing is added, and the shift still makes 56316 bottles. That's what happens if the same drag crosses the floor on its way, or if a finger drags it up off the button.
- Seen: a 2.0 m × 1.0 m table goes into the line after Belt 6, and is saved and ordered. The route has 861 spare in place of 96, the verdict is "Filler keeps running", and the shift makes 56932. Undo takes it out.
- Escape doesn't stop it either, though the help says that it cancels a drag. Drag sideways along the catalog, press Escape and let go, and a loose table is added.

**2. Undoing a size's new name switches the page to another size.** This one is small, and nothing is saved wrongly.
- Input: in Bottle sizes, rename "400 ml" to "400 ml oval", which also chooses it. Press Undo.
- Right: that size is still chosen, under its old name, and the case packer still runs dry after 52 s. Only a name was undone.
- Seen: 200 ml is chosen, so the floor, the verdicts, the costs and the suggested tables are now for that size. The case packer runs dry after 60 s. There's no notice.

### Gaps for the owner to decide

- **A broken line looks better than a whole one, and its CSV doesn't say what's missing.** Click Belt 10, scroll to the tables, and press the down arrow to scroll on. That nudges the belt out of its route. New label roll now costs "Nothing", and the two halves make 57360 and 57586 bottles. The floor and the order's summary say that 6 conveyors are on no route, but the CSV lists 10 pieces of the 16 with no word of the rest.
- **A suggested table can change as it's pressed.** An entry that's still being typed takes effect as the mouse goes down, and the press takes the new offer. Type 150 in "For (seconds)" and click "Swap Belt 8 for a table 0.4 m wide", and Belt 11 becomes one 0.5 m wide. Type 124 as the case packer's rated speed and click that button, under its promise of 616 bottles, and the table gains none.
- **A size's form puts back what another tab has changed.** Open "Change 200 ml" in two tabs. Save 90 mm across in one, and then a rate of 110 in the other. The width is 38 mm again, and "Too wide for 1 route" becomes "Fits every route", with no notice.
- **The order can ask for a piece that the plant has.** Mark all as on site, and set Belt 6 to 3100 mm and back to 3000. A 3.0 m belt is ordered. One is also ordered if Belt 10 is swapped for a table and a 3.0 m belt is added elsewhere, though Belt 10 is now free.
- **A hand-edited file loses a misspelled field without a word.** With "rated_sped", it opens as a plan with no rating. With "Pieces" for "pieces", it opens as an empty floor.
- **Undo after Open can show a bare floor,** if the two plans lie far apart, as at 40 m. The plan is back, but out of view.
- **An odd width loses its last millimeter in the overlap check.** Two tables that are 1001 mm wide, with centers 1000 mm apart, aren't flagged. README.md says that no overlap is missed "to the millimeter".
