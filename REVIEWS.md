# Reviews

## 2027-01-08, at 482ca62

I drove the built page in Chromium by mouse, keys and touch, in English and Brazilian Portuguese. I tried rated speeds around a size's rate, odd and half-typed entries, double clicks, undo, drags, two tabs, rings, full storage, the CSV, and files that were cut short, doubled or opened twice. On 120 random lines, the costs, catching up and the Shift tab agreed with a model written from README.md, and all 74 tables that I put in covered their stop and gained what they promised. On floors of 200 pieces and 12 sizes, no step took over 1.3 s. I found no fault in the count.

### Bugs, worst first

Each starts from the example, with 200 ml chosen.

**1. A double click on a stop's Remove button removes the machine's next stop too.**
- Input: in Typical stops, double-click Remove on "New label roll".
- Right: only that stop goes, and the shift makes 57156 bottles. The other was never chosen, and a double click on any other stop of the example, or on the 200 ml size, removes just the one.
- Seen: "Torn label web" goes as well, with no notice, and the shift makes 57360. Undo brings it back, if someone notices before a reload.

**2. A stop that's changed in two tabs becomes two stops, and both are counted.**
- Input: open "Change New label roll" in two tabs. In the second, set 100 seconds and save. Then in the first, set 12 times a shift and save.
- Right: there's still one "New label roll", since nobody added a stop. The shift makes 56148 if the last save wins, or 55908 with both changes. A refusal that keeps the form open would do too.
- Seen: the form closes with no notice, and the labeler has two, of 100 s × 10 and 90 s × 12. That's 22 rolls a shift, and the shift makes 55012.

**3. In a Brazilian browser, a number with a thousands point is refused without the field's limits.** This one is small, and nothing is saved wrongly.
- Input: with the browser in pt-BR, enter "1.200" as the labeler's rated speed, or "2.500" as its length.
- Right: it's taken, or refused with the limits, as README.md says of every refusal.
- Seen: "That could be two numbers. Write 1200 or 1.2." It has no limits, and offers a fraction, which no field takes.

### Gaps for the owner to decide

These follow README.md or the ticket, but could mislead someone.

- **A verdict can be green on a line that can't keep up.** Put in the table for Belt 8, and rate the labeler at 60. The page says "Filler keeps running. It has 18 s to spare", though at 120 a minute the filler fills that room in under 4 minutes with no stop at all. Only the costs and the Shift tab mention the rating. This belongs with README.md's open question.
- **An order with no Check doesn't mean that every size can run.** Press "Mark all as on site", and it says "There's nothing to order", while Bend 16 still jams the 1 L salon. A machine that's too narrow gets no Check either. The floor's notice names them only while that size is chosen.
- **On a ring, a suggested table may not keep its machine running.** Lay out a filler, a 3 m belt and a labeler, with four right bends of 2 m radius and a 7 m belt leading back, and stop the labeler for 90 s. With the upstream table in, the filler still stands for 90 s, from its other side. The page says so only after the press. It takes both tables.
- **A longer belt can make fewer bottles,** since the places are rounded down and the traveling bottles up. With Belt 6 at 2871 mm the shift makes 56316, and at 2900 mm it makes 56294.
- **A shorter shift keeps all its stops.** At 60 minutes the example still has 10 roll changes, and makes 52.6%. The Shift tab doesn't say that the counts need changing.
- **A saved plan that can't be read can't be got back from the page.** With one cut short, the page warns and shows the example. The next change moves it to "plan.unread".
