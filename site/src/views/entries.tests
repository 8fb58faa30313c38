// An entry that's still being typed either takes effect or is refused in words, whatever is pressed
// next. The tests that begin with "whichever" find the fields and buttons on the page, so they
// cover any that are added. What a field takes and refuses is in field.tests.
import test_tabs { BrowserTab, css, open_tab, wait }
import ./steps {
  bottles_made, enter, example_labels, grab_at, messages, offer_changed, pixel, rated_field,
  route_labels, select,
}

with test_tabs

const length_refused = "Length (mm): This isn't valid. Use 100 to 30000 mm."

fn start_over(tab: BrowserTab, piece: Str) {
  tab.store(:local, "plan", none)
  tab.reload()
  select(tab, piece)
}

fn press(tab: BrowserTab, button: Str, by_finger: Bool) {
  if by_finger { tab.tap(button) } else { tab.click(button) }
}

// Every button that can be pressed, and a piece of the floor. One row stands for a table's rows.
fn buttons(tab: BrowserTab) -> List<Text> {
  (rows, labels) = (tab.texts(css("tbody tr > :first-child")), tab.screen().split('[').list())
  labels[1..]
      .map(it => it.cut(']').0.cut(':').0.replace(", on", ""))
      .filter(it => not it.ends_with(", disabled") and not rows[1..].any(row => it.ends_with(row)))
    + [css(".piece[aria-label=Labeler]")]
}

fn fields(tab: BrowserTab) -> List<Text> { tab.texts(css("main label:has(input:not([type]))")) }

// What the page says of an entry that's left by Tab. It's then dismissed.
fn refusal_by_tab(tab: BrowserTab, field: Str, text: Str) -> List<Text> {
  enter(tab, field, text)
  said = messages(tab)
  if not said.is_empty() { tab.click("Dismiss") }
  wait(1s)
  said
}

// It's too long for a name, and too large for any number.
const too_much: Text = "9".repeat(41)

test "whichever button is pressed, an entry that's being typed is refused in words or takes effect" {
  set_time_limit(120s)
  tab = open_tab("/")
  (is_good, by_finger, share) = (each(false, true), each(false, true), each(0..3))
  select(tab, "Filler")
  all = buttons(tab)
  expect all.has("Zoom in") and all.has("Swap Belt 8 for a table 0.4 m wide")
  for index in share..all.size by 3 {
    start_over(tab, "Filler")
    tab.type("Name", if is_good { "Enchedora" } else { too_much })
    press(tab, all[index], by_finger)
    refusals = messages(tab).filter(it => it != "There's no open end to join it to.")
    expect refusals
      == (if is_good { [] } else { ["Name: This isn't valid. Use 1 to 40 characters."] })

    if all[index] == "Remove" { tab.click("Undo") }
    expect tab.count(css(".piece[aria-label=Enchedora]")) == (if is_good { 1 } else { 0 })
  }
}

test "whichever field refuses its entry, an offer gives Tab's message, and changes only its table" {
  set_time_limit(120s)
  tab = open_tab("/")
  piece = each("Filler", "Belt 8", "Bend 7", "Table 3")
  (side, by_finger, text) =
    each(("upstream", false, too_much), ("downstream", true, too_much), ("upstream", true, ""))
  tab.click("Shift")
  tab.click(css(".{side} .remedy"))
  with_table = tab.stored(:local, "plan")
  tab.click("Undo")
  select(tab, piece)
  expect fields(tab).size >= 4
  for field in fields(tab) {
    select(tab, piece)
    before = tab.value(field)
    refusal = refusal_by_tab(tab, field, text)
    expect refusal.size == (if text == before { 0 } else { 1 })

    tab.type(field, text)
    press(tab, css(".{side} .remedy"), by_finger)
    expect messages(tab) == refusal and tab.stored(:local, "plan") == with_table
    if not refusal.is_empty() { tab.click("Dismiss") }
    tab.click("Undo")
    select(tab, piece)
    expect tab.value(field) == before and tab.is_disabled("Undo")
  }
}

test "an entry is refused in words when a finger drags a piece from the catalog" {
  tab = open_tab("/")
  select(tab, "Belt 6")
  field = each("Length (mm)", "For (seconds)")
  refusal = refusal_by_tab(tab, field, too_much)
  tab.type(field, too_much)
  (x, y) = pixel(tab, 6300, 1400)
  tab.finger_down("Add machine", 10.0, 10.0)
  tab.finger_move(css("#floor"), x, y)
  tab.finger_up()
  expect refusal.size == 1 and messages(tab) == refusal and not tab.is_disabled("Undo")
}

// The first number in a field's limits is the least that it takes, and will do as a name too.
fn least_entries(tab: BrowserTab) -> List<Text> {
  tab.texts(css("main label:has(input:not([type])) + small")).map(it => it.cut(' ').0)
}

test "whichever field refuses its entry, that can still be read if the press gives it a new value" {
  set_time_limit(120s)
  tab = open_tab("/")
  tab.click("Shift")
  select(tab, each("Labeler", "Belt 6", "Bend 7", "Table 3"))
  by_finger = each(false, true)
  for index, field in fields(tab) {
    (before, least) = (tab.value(field), least_entries(tab)[index])
    refusal = refusal_by_tab(tab, field, too_much)

    // A good entry ends a refusal, and Enter keeps the focus in its field.
    enter(tab, field, too_much)
    tab.type(field, least)
    tab.press("enter")
    expect least != before and messages(tab).is_empty() and tab.is_focused(field)

    tab.type(field, too_much)
    press(tab, if field == "For (seconds)" { "New label roll, 90 s" } else { "Undo" }, by_finger)
    expect refusal.size == 1 and messages(tab) == refusal and tab.value(field) == before
    tab.click("Dismiss")
  }
}

test "a name that's typed goes to its own machine when another is pressed, and isn't a shortcut" {
  tab = open_tab("/")
  select(tab, "Filler")
  tab.type("Name", "Enchedora jr")
  grab_at(tab, 6300, 2800)
  tab.pointer_up()
  expect tab.texts(css(".machine-name"))
    == ["Unscrambler", "Enchedora jr", "Labeler", "Case packer"]
  expect tab.value("Name") == "Labeler" and route_labels(tab) == example_labels
}

test "an entry isn't lost when a finger taps the floor or another piece" {
  tab = open_tab("/")
  select(tab, "Filler")
  tab.type("Name", "Enchedora")
  (x, y) = pixel(tab, 6300, each(1400, 2800))
  tab.finger_down(css("#floor"), x, y)
  tab.finger_up()
  expect tab.texts(css(".machine-name")) == ["Unscrambler", "Enchedora", "Labeler", "Case packer"]
}

test "the limits can be read even if leaving the field takes it away" {
  tab = open_tab("/")
  select(tab, "Belt 10")
  tab.type("Length (mm)", each("50", ""))
  grab_at(tab, 6300, each(1400, 0))
  tab.pointer_up()
  expect not tab.is_visible("Adds after Belt 10") and tab.is_disabled("Undo")
  expect tab.screen().contains("Use 100 to 30000 mm.")
}

test "an entry is refused in words when a finger taps the floor or another piece" {
  tab = open_tab("/")
  select(tab, "Belt 10")
  tab.type("Length (mm)", "50")
  (x, y) = pixel(tab, 6300, each(1400, 0))
  tab.finger_down(css("#floor"), x, y)
  tab.finger_up()
  expect not tab.is_visible("Adds after Belt 10") and tab.is_disabled("Undo")
  expect messages(tab) == [length_refused]
}

test "a tap on the floor doesn't press the Dismiss button that its refusal puts under the finger" {
  tab = open_tab("/")
  tab.resize(390, 530)
  select(tab, "Belt 10")
  tab.type("Length (mm)", "50")
  tab.scroll_by("Length (mm)", 0.0, -2000.0)
  packer = css(".piece[aria-label='Case packer']")
  tab.tap(packer)
  expect messages(tab) == [length_refused]
  expect tab.bounding_box("Dismiss").overlaps(tab.bounding_box(packer))
  expect tab.is_visible("Adds after Case packer")
}

test "a stop's length is refused in words, though the press then chooses a typical stop" {
  tab = open_tab("/")
  tab.type("For (seconds)", "4000")
  tab.click("Torn label web, 150 s")
  expect messages(tab) == ["For (seconds): This isn't valid. Use 1 to 3600 seconds."]
  expect tab.value("For (seconds)") == "150"
}

fn offer_on(tab: BrowserTab, side: Str) -> List<Text> {
  tab.texts(css(".{side} :is(.remedy, .gain)"))
}

test "a stop's length that's still being typed takes effect, and another table isn't put in" {
  tab = open_tab("/")
  tab.type("For (seconds)", "150")
  tab.click("Swap Belt 8 for a table 0.4 m wide")
  expect tab.is_disabled("Undo") and tab.is_visible(offer_changed)
  expect tab.is_visible("Stopped from 0 to 150 s")
  tab.click("Swap Belt 11 for a table 0.5 m wide")
  expect tab.is_visible("Adds after Table 11") and bottles_made(tab) == "56932"
}

test "one press is enough if what's being typed leaves the offer as it was" {
  tab = open_tab("/")
  tab.type("For (seconds)", "91")
  tab.click("Swap Belt 8 for a table 0.4 m wide")
  expect tab.is_visible("Stopped from 0 to 91 s") and not tab.is_visible(offer_changed)
  expect tab.is_visible("Adds after Table 8") and bottles_made(tab) == "56932"
}

test "a rated speed that's still being typed takes effect, and a table that lost its gain isn't put in" {
  tab = open_tab("/")
  select(tab, "Case packer")
  tab.type(rated_field, "124")
  tab.click("Swap Belt 8 for a table 0.4 m wide")
  expect tab.count(css(".piece[aria-label='Belt 8']")) == 1 and tab.is_visible(offer_changed)
  expect offer_on(tab, "upstream")
    == ["Swap Belt 8 for a table 0.4 m wide", "With it, a shift gains no bottles of 200 ml."]
  expect tab.value(rated_field) == "124" and bottles_made(tab) == "55250"
}

test "a length that's still being typed is refused with its limits, and the table goes in" {
  tab = open_tab("/")
  select(tab, "Belt 6")
  tab.type("Length (mm)", "3,5")
  tab.click("Swap Belt 8 for a table 0.4 m wide")
  wait(1m)
  expect messages(tab) == [length_refused] and tab.is_visible("Adds after Table 8")
  select(tab, "Belt 6")
  expect tab.value("Length (mm)") == "3000" and bottles_made(tab) == "56932"
}

test "a stop's length that's still being typed is refused with its limits, and the table goes in" {
  tab = open_tab("/")
  tab.type("For (seconds)", "4000")
  tab.click("Swap Belt 8 for a table 0.4 m wide")
  expect messages(tab) == ["For (seconds): This isn't valid. Use 1 to 3600 seconds."]
  expect tab.value("For (seconds)") == "90" and bottles_made(tab) == "56932"
}

test "a top speed that's still being typed is refused when a finger takes the offer downstream" {
  tab = open_tab("/")
  select(tab, "Labeler")
  tab.type("Top speed (%)", "250")
  tab.tap("Swap Belt 15 for a table 0.5 m wide, 90% full")
  expect messages(tab) == ["Top speed (%): This isn't valid. Use 100 to 200%."]
  expect tab.is_visible("Adds after Table 15") and route_labels(tab)[2] == "143 spare · 71 s"
  select(tab, "Labeler")
  expect tab.value("Top speed (%)") == "125" and bottles_made(tab) == "56316"
}

test "a shift's length that's still being typed is refused with its limits, and the table goes in" {
  tab = open_tab("/")
  tab.click("Shift")
  tab.type("Shift length (minutes)", "8")
  tab.click("Swap Belt 8 for a table 0.4 m wide")
  expect messages(tab) == ["Shift length (minutes): This isn't valid. Use 60 to 720 minutes."]
  expect tab.value("Shift length (minutes)") == "480" and bottles_made(tab) == "56932"
}

test "a length is refused for the very belt that's swapped, and one Undo brings that belt back" {
  tab = open_tab("/")
  select(tab, "Belt 8")
  tab.type("Length (mm)", "50")
  tab.click("Swap Belt 8 for a table 0.4 m wide")
  expect messages(tab) == [length_refused]
  expect tab.is_visible("Adds after Table 8") and tab.value("Length (mm)") == "1200"
  tab.click("Undo")
  expect tab.is_visible("Adds after Belt 8") and tab.is_disabled("Undo")
}

test "a table's width is refused in words, though the offer then gives that field a new value" {
  tab = open_tab("/")
  tab.click("Swap Belt 8 for a table 0.4 m wide")
  tab.click("Torn label web, 150 s")
  tab.type("Width (mm)", "0,8")
  tab.click("Make Table 8 0.6 m wide")
  wait(1m)
  expect messages(tab) == ["Width (mm): This isn't valid. Use 400 to 4000 mm."]
  expect tab.value("Width (mm)") == "600"
}

test "a name that's still being typed takes effect, and the table goes in with no message" {
  tab = open_tab("/")
  select(tab, "Filler")
  tab.type("Name", "Enchedora")
  tab.click("Swap Belt 8 for a table 0.4 m wide")
  expect messages(tab).is_empty() and tab.texts(css(".machine-name"))[1] == "Enchedora"
  expect bottles_made(tab) == "56932"
}

test "a length that's still being typed takes effect, and the only message is that the gain changed" {
  tab = open_tab("/")
  select(tab, "Belt 6")
  tab.type("Length (mm)", "3100")
  tab.click("Swap Belt 8 for a table 0.4 m wide")
  expect messages(tab) == [offer_changed] and bottles_made(tab) == "56338"
  expect offer_on(tab, "upstream")
    == ["Swap Belt 8 for a table 0.4 m wide", "With it, a shift makes 594 more bottles of 200 ml."]
}

fn start_typing(tab: BrowserTab, piece: Str, field: Str, text: Str) {
  start_over(tab, piece)
  tab.click("Shift")
  tab.type(field, text)
}

// Someone who leaves the field first, and presses only if the offer still reads the same, shows
// what's right. These entries change an offer, take it away, move its button or leave it alone.
test "whatever is being typed, a press takes the offer that was shown or says that it has changed" {
  set_time_limit(120s)
  tab = open_tab("/")
  (piece, field, text) = each(
    ("Filler", "For (seconds)", "10"),
    ("Filler", "For (seconds)", "3600"),
    ("Filler", "For (seconds)", "0"),
    ("Filler", "Shift length (minutes)", "300"),
    ("Filler", "Name", "A filler with a name that takes two rows"),
    ("Labeler", rated_field, "119"),
    ("Belt 6", "Length (mm)", "3001"),
    ("Belt 6", "Length (mm)", "15000"),
    ("Belt 13", "Lane (mm)", "20"),
  )
  for side in ["upstream", "downstream"] {
    button = css(".{side} .remedy")
    start_typing(tab, piece, field, text)
    shown = offer_on(tab, side)
    tab.press("tab")
    has_changed = offer_on(tab, side) != shown
    if not has_changed { tab.click(button) }
    (plan, verdicts) = (tab.stored(:local, "plan"), tab.texts(css(".verdict")))

    for by_finger in [false, true] {
      start_typing(tab, piece, field, text)
      if by_finger { tab.tap(button) } else { tab.click(button) }
      expect tab.stored(:local, "plan") == plan and tab.texts(css(".verdict")) == verdicts
      expect tab.is_visible(offer_changed) == has_changed
    }
  }
}

test "the same words aren't the same offer, if what's being typed changes the table's size" {
  tab = open_tab("/")
  select(tab, "Belt 8")
  (field, text) = each(("Length (mm)", "1201"), ("Lane (mm)", "101"))
  tab.type(field, text)
  shown = offer_on(tab, "upstream")
  tab.click(css(".upstream .remedy"))
  expect offer_on(tab, "upstream") == shown and tab.is_visible(offer_changed)
}
