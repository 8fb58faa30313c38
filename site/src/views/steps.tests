// Steps that several of the page's tests take.
import json
import test_tabs { BrowserTab, css, open_blank_tab }
import ../rules/plan { Plan }

pub fn open_plan(plan: Plan) -> BrowserTab {
  tab = open_blank_tab()
  tab.store(:local, "plan", json.encode(plan))
  tab.visit("/")
  tab
}

// Drops a file on the floor.
pub fn open_file(tab: BrowserTab, name: Str, text: Str) {
  tab.add_file(name, "application/json", text.bytes)
  tab.drop_files(css("#floor"), [name])
}

pub fn download_plan(tab: BrowserTab) -> Text {
  tab.click("Plan")
  tab.click("Download this plan")
  tab.downloads()[0].text()
}

// Where a point of the floor, in millimeters, is drawn in the floor's frame.
pub fn pixel(tab: BrowserTab, x: Int, y: Int) -> (F64, F64) {
  transform = tab.attribute(css("#world"), "transform") else panic("the floor is always placed")
  spaced = transform.replace("(", " ").replace(")", " ")
  [left, top, scale] = spaced.split(' ').list().filter_map(word => word.to_float())
    else panic("it's a translation and a scale")
  (left + F64(x) * scale, top + F64(y) * scale)
}

pub fn point_at(tab: BrowserTab, x: Int, y: Int) {
  (left, top) = pixel(tab, x, y)
  tab.point_at(css("#floor"), left, top)
}

pub fn grab_at(tab: BrowserTab, x: Int, y: Int) {
  point_at(tab, x, y)
  tab.pointer_down()
}

pub fn drop_at(tab: BrowserTab, x: Int, y: Int) {
  point_at(tab, x, y)
  tab.pointer_up()
}

pub fn route_labels(tab: BrowserTab) -> List<Text> { tab.texts(css(".route-label")) }

pub fn rows(tab: BrowserTab) -> List<Text> { tab.texts(css("tbody tr")) }

pub const example_labels: List<Text> = ["188 spare · 94 s", "96 spare · 48 s", "123 spare · 61 s"]

pub const rated_field = "Rated speed (bottles/min)"

pub const offer_changed = "The offer has changed, so no table was put in."

pub fn select(tab: BrowserTab, name: Str) {
  tab.press_in(css(".piece[aria-label='{name}']"), "enter")
}

pub fn enter(tab: BrowserTab, field: Str, text: Str) {
  tab.type(field, text)
  tab.press("tab")
}

// The bottles that a shift makes of each size that has figures. This leaves the Shift tab open.
pub fn bottles_by_size(tab: BrowserTab) -> List<Text> {
  tab.click("Shift")
  tab.texts(css("tbody b"))
}

// The same, for the first size.
pub fn bottles_made(tab: BrowserTab) -> Text { bottles_by_size(tab)[0] }

// The figures in some of the page's words. "1.5 m × 0.6 m" has two, and "2 min 5 s" is 125.
pub fn figures_in(text: Str) -> List<F64> {
  bare = text.replace(",", "").replace("%", "")
  words = bare.split(' ').list()
  numbers = words.filter_map(word => word.to_float())
  if words.has("min") { [60.0 * numbers[0] + (numbers.get(1) else 0.0)] } else { numbers }
}

// The words of every notice and toast, without the buttons that dismiss them.
pub fn messages(tab: BrowserTab) -> List<Text> {
  tab.texts(css("#notices, .toast")).map(it => it.replace(" Dismiss", "").replace(" ×", ""))
}
