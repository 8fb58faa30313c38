// An entry that's still being typed either takes effect or is refused in words, whatever is pressed
// next. These tests find the fields and buttons on the page, so they cover any that are added.
import test_tabs { BrowserTab, css, open_tab, wait }
import ./steps { enter, messages, pixel, select }

with test_tabs

fn start_over(tab: BrowserTab, piece: Str) {
  tab.store(:local, "plan", none)
  tab.reload()
  select(tab, piece)
}

fn press(tab: BrowserTab, button: Str, by_finger: Bool) {
  if by_finger { tab.tap(button) } else { tab.click(button) }
}

// Every button that can be pressed, and a piece of the floor. One row stands for a table's rows.
fn buttons(tab: BrowserTab) -> List<Text> {
  (rows, labels) = (tab.texts(css("tbody tr > :first-child")), tab.screen().split('[').list())
  labels[1..]
      .map(it => it.cut(']').0.cut(':').0.replace(", on", ""))
      .filter(it => not it.ends_with(", disabled") and not rows[1..].any(row => it.ends_with(row)))
    + [css(".piece[aria-label=Labeler]")]
}

fn fields(tab: BrowserTab) -> List<Text> { tab.texts(css("main label:has(input:not([type]))")) }

// What the page says of an entry that's left by Tab. It's then dismissed.
fn refusal_by_tab(tab: BrowserTab, field: Str, text: Str) -> List<Text> {
  enter(tab, field, text)
  said = messages(tab)
  if not said.is_empty() { tab.click("Dismiss") }
  wait(1s)
  said
}

// It's too long for a name, and too large for any number.
const too_much: Text = "9".repeat(41)

test "whichever button is pressed, an entry that's being typed is refused in words or takes effect" {
  set_time_limit(120s)
  tab = open_tab("/")
  (is_good, by_finger, share) = (each(false, true), each(false, true), each(0..3))
  select(tab, "Filler")
  all = buttons(tab)
  expect all.has("Zoom in") and all.has("Swap Belt 8 for a table 0.4 m wide")
  for index in share..all.size by 3 {
    start_over(tab, "Filler")
    tab.type("Name", if is_good { "Enchedora" } else { too_much })
    press(tab, all[index], by_finger)
    refusals = messages(tab).filter(it => it != "There's no open end to join it to.")
    expect refusals
      == (if is_good { [] } else { ["Name: This isn't valid. Use 1 to 40 characters."] })

    if all[index] == "Remove" { tab.click("Undo") }
    expect tab.count(css(".piece[aria-label=Enchedora]")) == (if is_good { 1 } else { 0 })
  }
}

test "whichever field refuses its entry, an offer gives Tab's message, and changes only its table" {
  set_time_limit(120s)
  tab = open_tab("/")
  piece = each("Filler", "Belt 8", "Bend 7", "Table 3")
  (side, by_finger, text) =
    each(("upstream", false, too_much), ("downstream", true, too_much), ("upstream", true, ""))
  tab.click("Shift")
  tab.click(css(".{side} .remedy"))
  with_table = tab.stored(:local, "plan")
  tab.click("Undo")
  select(tab, piece)
  expect fields(tab).size >= 4
  for field in fields(tab) {
    select(tab, piece)
    before = tab.value(field)
    refusal = refusal_by_tab(tab, field, text)
    expect refusal.size == (if text == before { 0 } else { 1 })

    tab.type(field, text)
    press(tab, css(".{side} .remedy"), by_finger)
    expect messages(tab) == refusal and tab.stored(:local, "plan") == with_table
    if not refusal.is_empty() { tab.click("Dismiss") }
    tab.click("Undo")
    select(tab, piece)
    expect tab.value(field) == before and tab.is_disabled("Undo")
  }
}

test "an entry is refused in words when a finger drags a piece from the catalog" {
  tab = open_tab("/")
  select(tab, "Belt 6")
  field = each("Length (mm)", "For (seconds)")
  refusal = refusal_by_tab(tab, field, too_much)
  tab.type(field, too_much)
  (x, y) = pixel(tab, 6300, 1400)
  tab.finger_down("Add machine", 10.0, 10.0)
  tab.finger_move(css("#floor"), x, y)
  tab.finger_up()
  expect refusal.size == 1 and messages(tab) == refusal and not tab.is_disabled("Undo")
}

// The first number in a field's limits is the least that it takes, and will do as a name too.
fn least_entries(tab: BrowserTab) -> List<Text> {
  tab.texts(css("main label:has(input:not([type])) + small")).map(it => it.cut(' ').0)
}

test "whichever field refuses its entry, that can still be read if the press gives it a new value" {
  set_time_limit(120s)
  tab = open_tab("/")
  tab.click("Shift")
  select(tab, each("Labeler", "Belt 6", "Bend 7", "Table 3"))
  by_finger = each(false, true)
  for index, field in fields(tab) {
    (before, least) = (tab.value(field), least_entries(tab)[index])
    refusal = refusal_by_tab(tab, field, too_much)

    // A good entry ends a refusal, and Enter keeps the focus in its field.
    enter(tab, field, too_much)
    tab.type(field, least)
    tab.press("enter")
    expect least != before and messages(tab).is_empty() and tab.is_focused(field)

    tab.type(field, too_much)
    press(tab, if field == "For (seconds)" { "New label roll, 90 s" } else { "Undo" }, by_finger)
    expect refusal.size == 1 and messages(tab) == refusal and tab.value(field) == before
    tab.click("Dismiss")
  }
}
