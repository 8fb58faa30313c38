import test_tabs { BrowserTab, css, open_tab, wait }
import ../rules/example { shampoo_line }
import ../rules/piece { Bend, Machine, Shape, Stop }
import ../rules/plan { Plan }
import ../rules/samples {
  belt, bend, example_without, holding, line, machine, oval, rated, ring, two_fast_machines,
}
import ./steps { enter, open_plan, rated_field, rows, select }

with test_tabs

// At two bottles a second, 96 spare places last 48 s, and the 188 before them last 94 s more.
// Toward the packer, 121 whole bottles are traveling.
test "a new label roll stops the filler" {
  tab = open_tab("/")
  expect tab.texts(css(".verdict")) == [
    "Filler backs up after 48 s The spare room fills, and it stands for 42 s. Swap Belt 8 for a table 0.4 m wide With it, a shift makes 616 more bottles of 200 ml.",
    "Case packer runs dry after 60 s The gap reaches it, and it stands for 90 s. Swap Belt 15 for a table 0.5 m wide, 90% full With it, a shift gains no bottles of 200 ml.",
  ]
  expect tab.texts(css(".timeline ol li")) == [
    "Unscrambler Keeps running",
    "Filler Backed up from 48 to 90 s",
    "Labeler Stopped from 0 to 90 s",
    "Case packer No bottles from 60 to 150 s",
  ]

  tab.click("Torn label web, 150 s")
  expect tab.texts(css(".timeline ol li"))[0] == "Unscrambler Backed up from 142 to 150 s"
}

test "a bar covers the share of the timeline that its words give" {
  tab = open_tab("/")
  track = tab.bounding_boxes(css(".track"))[1]
  bar = tab.bounding_box(css(".halt.blocked"))
  expect (150.0 * (bar.x - track.x) / track.width).round() == 48.0
  expect (150.0 * bar.width / track.width).round() == 42.0
}

test "any machine can be stopped for any time, and a time that makes no sense is turned down" {
  tab = open_tab("/")
  tab.type("What if this stops", "Unscrambler")

  // The table's reserve of 150 bottles lasts 75 s.
  expect tab.texts(css(".verdict")) == [
    "Nothing upstream No machine is joined on this side.",
    "Filler keeps running It has 55 s to spare.",
  ]
  tab.type("For (seconds)", "76")
  tab.press("tab")
  expect tab.is_visible("Filler runs dry after 94 s")
  tab.type("For (seconds)", "0")
  tab.press("tab")
  expect tab.is_visible("The gap reaches it, and it stands for 1 s.")
}

test "a flagged route gets no time" {
  tab = open_tab("/")
  tab.click("1 L salon")
  expect tab.texts(css(".verdict h2")) == ["Filler keeps running", "No figure for Case packer"]
}

// Each route has 23 places spare, which last 11 s, and 20 bottles traveling, which last 10 s.
test "on a ring, a machine that runs dry isn't said to keep running" {
  stops: List<Stop> = [Stop { cause: "Jam", seconds: 10, times_a_shift: 3 }]
  floor = ring([:machine(Machine { name: "A", length: 2000, stops })], [machine("B")])
  tab = open_plan(Plan { floor, bottles: [oval] })
  expect tab.texts(css(".verdict h2")) == ["B is reached the other way", "B runs dry after 10 s"]
  expect tab.texts(css(".timeline ol li"))
    == ["A Stopped from 0 to 10 s", "B No bottles from 10 to 20 s"]
  expect rows(tab) == [
    "Jam A 10 s 3× B stands for 10 s Reached the other way round the ring B stands for 10 s No figure The line is a ring",
  ]
}

// A ring with one piece on each side, for the example's sizes.
fn open_square(sides: [Shape]) -> BrowserTab {
  turn: Shape = :bend(Bend { side: :right, radius: 800 })
  open_plan(Plan { ..shampoo_line(), floor: line(sides.flat_map(side => [side, turn])) })
}

// Each route is 4512 mm. It has 38 places spare and 38 bottles traveling, and both last 19 s.
test "on a ring, a machine that's halted from both sides has one row" {
  tab = open_square([machine("MA"), belt(2000), machine("MB"), belt(2000)])
  tab.type("What if this stops", "MA")
  enter(tab, "For (seconds)", "90")
  expect tab.texts(css(".timeline ol li"))
    == ["MA Stopped from 0 to 90 s", "MB Halted from both sides between 19 and 109 s"]
  expect tab.texts(css(".verdict h2")) == ["MB backs up after 19 s", "MB runs dry after 19 s"]
  expect tab.texts(css(".legend li")).last() == "Halted from both sides"
  enter(tab, "For (seconds)", "10")
  expect tab.texts(css(".legend li")).last() == "No bottles"
  expect tab.texts(css(".timeline ol li"))
    == ["MA Stopped from 0 to 10 s", "MB No bottles from 19 to 29 s"]
}

test "on a ring of three machines, one only runs dry, and the other is halted from both sides" {
  tab = open_square([machine("MA"), machine("MC"), machine("MB"), belt(2000)])
  tab.type("What if this stops", "MA")
  enter(tab, "For (seconds)", "22")
  expect tab.texts(css(".timeline ol li")) == [
    "MA Stopped from 0 to 22 s",
    "MC No bottles from 5 to 27 s",
    "MB Halted from both sides between 10 and 32 s",
  ]
}

// A to B is 26,280 mm, with 175 bottles traveling. B feeds A directly, with no room between them.
test "on a ring, the floor shows a machine running between its two halts" {
  turn = bend(:left)
  floor = line([machine("A"), belt(8000), turn, turn, belt(12_000), turn, turn, machine("B")])
  tab = open_plan(Plan { floor, bottles: [oval] })
  tab.type("What if this stops", "A")
  enter(tab, "For (seconds)", "20")
  expect tab.texts(css(".timeline ol li"))[1] == "B Halted from both sides between 0 and 107 s"
  for (second, shown) in [(10, "Stopped, Backed up"), (50, ""), (100, "No bottles")] {
    tab.type("Seconds into the stop", "{second}")
    expect tab.texts(css(".machine-status")).join(", ") == shown
  }
}

// Each route's table keeps half of its 448 places full, which lasts 112 s either way.
test "on a ring, a machine that's halted neither way has one row, and keeps running" {
  store = holding(2000, 980, reserve: 50)
  floor = ring([machine("A"), store], [machine("B"), store])
  tab = open_plan(Plan { floor, bottles: [oval] })
  tab.type("What if this stops", "A")
  expect tab.texts(css(".timeline ol li")) == ["A Stopped from 0 to 60 s", "B Keeps running"]
}

fn cost_shown(tab: BrowserTab) -> Text { tab.texts(css(".cost")).join(" | ") }

test "the trial gives its stop's cost, who holds the line back, and the time to catch up" {
  tab = open_tab("/")
  expect cost_shown(tab)
    == "This stop costs 42 s Filler holds the line back. Catching up takes 8 min."
  enter(tab, "For (seconds)", "40")
  expect cost_shown(tab) == "This stop costs nothing Catching up takes 6 min 40 s."
  tab.type("What if this stops", "Filler")
  expect cost_shown(tab)
    == "This stop costs 30 s Filler holds the line back. There's nothing to catch up."

  // However long it is, a trial leaves the shift as it was.
  enter(tab, "For (seconds)", "3600")
  tab.click("Shift")
  expect rows(tab)[0].ends_with("200 ml 12 min 48 s 10 min 42 s 56316 97.7%")
}

// At 122 a minute, it makes up 12 s of the 768 between stops.
test "a slower labeler holds the line back itself, and the timeline is as before" {
  tab = open_tab("/")
  timeline = tab.texts(css(".timeline ol li"))
  select(tab, "Labeler")
  enter(tab, "Top speed (%)", "102")
  expect cost_shown(tab)
    == "This stop costs 78 s Labeler holds the line back. Catching up takes 12 min."
  expect tab.texts(css(".timeline ol li")) == timeline
}

test "a rated speed changes the trial's cost for each size, and nothing else in the trial" {
  set_time_limit(120s)
  tab = open_tab("/")
  unmoved = css(".timeline ol li, .verdict h2, .remedy, .route-label")
  before = tab.texts(unmoved)
  select(tab, "Labeler")
  for (speed, shown) in [
    (119, "No figure for its cost Labeler is rated below this size's rate."),
    (120, "This stop costs 90 s Labeler holds the line back. There's nothing to catch up."),
    (122, "This stop costs 78 s Labeler holds the line back. Catching up takes 12 min."),
  ] {
    enter(tab, rated_field, "{speed}")
    expect cost_shown(tab) == shown and tab.texts(unmoved) == before
  }

  tab.click("400 ml")
  expect cost_shown(tab).starts_with("This stop costs 42 s Filler holds the line back.")
}

test "the trial's cost follows the belts' speed, or says why there's none" {
  (plan, shown) = each(
    (
      two_fast_machines(12, 20),
      "This stop costs 33 s B holds the line back. Catching up takes 80 s.",
    ),
    (
      two_fast_machines(7, 20),
      "This stop costs 94 s B holds the line back. Catching up takes 78 s.",
    ),
    (
      rated(two_fast_machines(12, 20), "B", 100),
      "This stop costs 57 s B holds the line back. Catching up takes 80 s.",
    ),
    (two_fast_machines(6, 20), "No figure for its cost A route is flagged."),
    (two_fast_machines(12, 36), "No figure for its cost The stops take the whole shift."),
    (example_without(11), "This stop costs nothing Catching up takes 15 min."),
    (
      Plan { floor: line([machine("A")]), bottles: [oval] },
      "No figure for its cost The machine is on no route.",
    ),
  )
  expect cost_shown(open_plan(plan)) == shown
}

fn queued_before_labeler(tab: BrowserTab) -> Int {
  path = tab.attribute(css(":nth-child(2 of .bottles) > .blocked"), "d") else panic("it has a path")
  path.bytes.count(byte => byte == 'M')
}

test "the floor shows the queue reach the filler when the figures say that it does" {
  tab = open_tab("/")
  expect queued_before_labeler(tab) == 0 and tab.count(css(".machine-status")) == 0
  tab.type("Seconds into the stop", "24")
  expect queued_before_labeler(tab) == 95
  expect tab.texts(css(".machine-status")) == ["Stopped"]
  tab.type("Seconds into the stop", "49")
  expect queued_before_labeler(tab) == 193
  expect tab.attribute(css(".piece.blocked"), "aria-label") == "Filler"
  tab.type("Seconds into the stop", "91")
  expect tab.texts(css(".machine-status")) == ["No bottles"]
}

test "a stop plays, pauses, ends by itself and plays again" {
  tab = open_tab("/")
  tab.set_frame_rate(5)
  tab.click("Play")
  wait(3s)
  tab.click("Pause")
  paused_at = tab.texts(css(".player span"))
  wait(3s)
  expect paused_at != ["0 s"] and tab.texts(css(".player span")) == paused_at
  tab.click("Play")
  wait(14s)
  expect tab.texts(css(".player span")) == ["150 s"]
  tab.click("Play")
  wait(1s)
  expect tab.texts(css(".machine-status")) == ["Stopped"]
  tab.click("Torn label web, 150 s")
  expect tab.texts(css(".player span")) == ["0 s"] and tab.is_visible("Play")
}
