import json
import test_tabs { BrowserTab, css, open_tab, wait }
import ../rules/plan { Plan }
import ../rules/samples { holding, line, machine, older_plan, oval }
import ./steps {
  bottles_by_size, bottles_made, enter, figures_in, grab_at, offer_changed, open_plan, point_at,
  rated_field, rows, select,
}

with test_tabs

// A roll change takes 180 bottles. Belt 8 is 20 bottles long, so six rows add 120 places to the 96.
// Belt 15 needs ten rows of 20 to keep 180 in reserve.
test "two presses keep the line running through a new roll, and the two tables get ordered" {
  tab = open_tab("/")
  tab.click("Pieces to order")
  tab.click("Mark all as on site")
  tab.click("Swap Belt 8 for a table 0.4 m wide")
  tab.click("Swap Belt 15 for a table 0.5 m wide, 90% full")
  expect tab.texts(css(".verdict")) == [
    "Filler keeps running It has 18 s to spare.",
    "Case packer keeps running It has 0 s to spare.",
  ]
  expect rows(tab)
    == ["Holding table 1.2 m × 0.4 m 100 mm 1", "Holding table 1.2 m × 0.5 m 100 mm 1"]

  tab.click("Torn label web, 150 s")
  tab.click("Make Table 8 0.6 m wide")
  expect tab.texts(css(".verdict h2"))[0] == "Filler keeps running"
}

// The packer makes up 76 s. So a roll then costs 14 s, not 42, and a torn web 74 s, not 102.
test "a suggested table says what a shift gains, and the shift then makes that many more" {
  tab = open_tab("/")
  expect tab.texts(css(".remedy, .gain")) == [
    "Swap Belt 8 for a table 0.4 m wide",
    "With it, a shift makes 616 more bottles of 200 ml.",
    "Swap Belt 15 for a table 0.5 m wide, 90% full",
    "With it, a shift gains no bottles of 200 ml.",
  ]
  tab.click("Swap Belt 8 for a table 0.4 m wide")
  expect rows(tab)[2].ends_with("14 s each, 2 min 20 s a shift Case packer holds the line back")
  tab.click("Shift")
  expect rows(tab)[0].ends_with("56932 98.8%")
}

test "a rated speed changes what each table gains, and not which tables are offered" {
  set_time_limit(120s)
  tab = open_tab("/")
  tab.click("Shift")
  select(tab, "Case packer")
  enter(tab, rated_field, "119")
  expect tab.texts(css(".remedy, .gain"))
    == ["Swap Belt 8 for a table 0.4 m wide", "Swap Belt 15 for a table 0.5 m wide, 90% full"]

  enter(tab, rated_field, "124")
  expect bottles_made(tab) == "55250"
  expect tab.texts(css(".remedy, .gain")) == [
    "Swap Belt 8 for a table 0.4 m wide",
    "With it, a shift gains no bottles of 200 ml.",
    "Swap Belt 15 for a table 0.5 m wide, 90% full",
    "With it, a shift makes 506 more bottles of 200 ml.",
  ]
  tab.click("Swap Belt 15 for a table 0.5 m wide, 90% full")
  expect bottles_made(tab) == "55756"
}

test "neither a double click nor a press that's held takes an offer that came meanwhile" {
  (tab, other) = (open_tab("/"), open_tab("/"))
  if each(true, false) {
    tab.type("For (seconds)", "150")
    tab.double_click(css(".upstream .remedy"))
  } else {
    tab.hover(css(".upstream .remedy"))
    tab.pointer_down()
    select(other, "Case packer")
    enter(other, rated_field, "124")
    tab.pointer_up()
  }

  expect tab.count(css(".piece[aria-label^=Table]")) == 1 and tab.is_visible(offer_changed)
  tab.press_in(css(".upstream .remedy"), "enter")
  expect tab.count(css(".piece[aria-label^=Table]")) == 2
}

test "on a phone, the notice that an offer has changed doesn't cover the new one" {
  tab = open_tab("/")
  tab.resize(390, 800)
  tab.type("For (seconds)", "150")
  button = tab.bounding_box(css(".upstream .remedy"))
  tab.scroll_by("For (seconds)", 0.0, button.y - 740.0)
  tab.tap(css(".upstream .remedy"))
  wait(1s)
  expect not tab.bounding_box(css(".toast")).overlaps(tab.bounding_box(css(".upstream .remedy")))
}

test "an offer that's taken in the middle of a drag goes where its belt really is" {
  tab = open_tab("/")
  tab.key_down("shift")
  grab_at(tab, 1000, 0)
  point_at(tab, 1000, 1000)
  tab.key_up("shift")
  tab.press_in("Swap Belt 8 for a table 0.4 m wide", "enter")
  tab.pointer_up()
  expect bottles_made(tab) == "56932"
}

test "no table gains a bottle if no machine can catch up" {
  tab = open_plan(json.decode<Plan>(older_plan))
  expect tab.texts(css(".gain")) == List.filled(2, "With it, a shift gains no bottles of 200 ml.")
}

test "a table is still offered on a line that has no figures, and promises nothing" {
  tab = open_tab("/")
  tab.click("1 L salon")
  tab.click("Torn label web, 150 s")
  expect tab.count(css(".remedy")) == 1 and tab.count(css(".gain")) == 0
}

test "whichever table is offered, the Shift tab then gains just what was promised" {
  set_time_limit(120s)
  tab = open_tab("/")
  (size, row) = each(("200 ml", 0), ("400 ml", 1))
  tab.click(size)
  tab.click("Shift")
  enter(tab, "Shift length (minutes)", "300")
  tab.click("Torn label web, 150 s")
  var gains = List<Int>()
  for side in ["downstream", "upstream"] {
    promised = tab.texts(css(".verdict.{side} .gain"))[0]
    before = bottles_by_size(tab)[row].to_int() else panic("it has figures")
    tab.click(css(".verdict.{side} .remedy"))
    gain = (bottles_by_size(tab)[row].to_int() else panic("it has figures")) - before
    expect promised
      == (if gain == 0 {
        "With it, a shift gains no bottles of {size}."
      } else {
        "With it, a shift makes {gain} more bottles of {size}."
      })

    gains.push(gain)
  }

  expect gains.sum() > 0
}

test "the page says so when no table would do" {
  tab = open_tab("/")
  enter(tab, "For (seconds)", "3600")
  expect tab.count(css(".remedy")) == 0
  expect tab.is_visible("No table that fits in place of one straight piece would cover it.")
}

// Belts 10 and 11 make 4500 mm. At 3100 mm wide, that's 78 rows of 77, and the stop needs 6000.
test "the page doesn't rule out a longer table, which it hasn't tried" {
  tab = open_tab("/")
  enter(tab, "For (seconds)", "3000")
  advice = tab.texts(css(".verdict.upstream .muted"))
  select(tab, "Belt 11")
  tab.click("Remove")
  select(tab, "Belt 10")
  tab.click("Swap for a table")
  enter(tab, "Length (mm)", "4500")
  enter(tab, "Width (mm)", "3100")
  expect tab.texts(css(".verdict.upstream")) == ["Filler keeps running It has 51 s to spare."]
  expect tab.count(css(".notices p")) == 0
  expect advice == [
    "No table that fits in place of one straight piece would cover it.",
    "Each was tried at that piece's length, giving up no spare room or reserve. A longer one may do.",
  ]
}

// The table has 2184 places. Half full, it leaves 1106 spare with the lane's 14, and the stop needs
// 1200. Kept 45% full, it would leave 1216.
test "no table is offered at the cost of a reserve, and the page says that none such was tried" {
  floor = line([machine("A"), holding(2000, 4000, reserve: 50), machine("B")])
  tab = open_plan(Plan { floor, bottles: [oval] })
  tab.type("What if this stops", "B")
  enter(tab, "For (seconds)", "600")
  expect tab.texts(css(".verdict.upstream p")) == [
    "The spare room fills, and it stands for 47 s.",
    "No table that fits in place of one straight piece would cover it.",
    "Each was tried at that piece's length, giving up no spare room or reserve. A longer one may do.",
  ]
  select(tab, "Table 2")
  enter(tab, "Kept full (%)", "45")
  expect tab.texts(css(".verdict.upstream")) == ["A keeps running It has 8 s to spare."]
}

// The table goes from 600 mm and 50% to 700 mm and 35%. The 200 ml's reserve falls from 150 of 300
// places to 122 of 350, and the 400 ml's from 100 of 200 to 84 of 240.
test "the page says which other sizes a suggested table would leave worse off" {
  tab = open_tab("/")
  tab.click("1 L salon")
  tab.type("What if this stops", "Unscrambler")
  enter(tab, "For (seconds)", "41")
  expect tab.texts(css(".verdict.downstream :is(button, .muted)")) == [
    "Make Table 3 0.7 m wide, 35% full",
    "With 200 ml, that would cut the reserve from 75 s to 61 s.",
    "With 400 ml, that would cut the reserve from 60 s to 50 s.",
  ]
}

// The Spare room table's times for the first route, which has the example's table on it.
fn times_on_first_route(tab: BrowserTab, column: Int) -> List<Text> {
  tab.texts(css("tbody tr:nth-child(3n + 1) > :nth-child({column})"))
}

test "whichever table is offered, the page foretells just the times that it then cuts" {
  set_time_limit(120s)
  sizes = ["200 ml", "400 ml", "1 L salon"]
  tab = open_tab("/")
  tab.click("Spare room")
  tab.click(sizes[each(0..3)])
  (stopped, side) = each(("Unscrambler", "downstream"), ("Filler", "upstream"))
  tab.type("What if this stops", stopped)
  (spare, reserve) = (times_on_first_route(tab, 8), times_on_first_route(tab, 10))
  for seconds in [100, 120, 145, 190, 600] {
    enter(tab, "For (seconds)", "{seconds}")
    foretold = tab.texts(css(".verdict.{side} .muted"))
    tab.click(css(".verdict.{side} .remedy"))
    var cuts = List<Text>()
    for i, size in sizes {
      for (what, before, column) in [("spare room", spare[i], 8), ("reserve", reserve[i], 10)] {
        after = times_on_first_route(tab, column)[i]
        if figures_in(after)[0] < figures_in(before)[0] {
          cuts.push("With {size}, that would cut the {what} from {before} to {after}.")
        }
      }
    }

    expect foretold == cuts
    tab.click("Undo")
  }
}
