import test_tabs { BrowserTab, css, open_tab }
import ./steps { enter, grab_at, select }

with test_tabs

fn shows(tab: BrowserTab, words: Str) -> Bool { tab.screen().contains(words) }

test "a belt's length that's refused changes nothing, and its limits can be read" {
  tab = open_tab("/")
  select(tab, "Belt 10")
  enter(tab, "Length (mm)", "50")
  expect tab.is_disabled("Undo") and shows(tab, "100 to 30000 mm")
}

test "the limits can be read even if leaving the field takes it away" {
  tab = open_tab("/")
  select(tab, "Belt 10")
  tab.type("Length (mm)", each("50", ""))
  grab_at(tab, 6300, each(1400, 0))
  tab.pointer_up()
  expect not tab.is_visible("Adds after Belt 10") and tab.is_disabled("Undo")
  expect shows(tab, "Use 100 to 30000 mm.")
}

test "a size or a stop that's refused isn't saved, and the limits can be read" {
  tab = open_tab("/")
  (report, opener, label, entry, allowed) = each(
    ("Bottle sizes", "Change 200 ml", "Bottles a minute", "0", "1 to 1500"),
    ("Typical stops", "Change Cap jam", "How long (seconds)", "4000", "1 to 3600"),
  )
  tab.click(report)
  tab.click(opener)
  tab.type(label, entry)
  tab.click("Save")
  expect tab.has_text(css("dialog"), allowed) and tab.stored(:local, "plan") is none
}
