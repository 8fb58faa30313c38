// How figures are written, and the words that several parts of the page share.
import ./bottle { Bottle }
import ./shift { NoFigures }

pub fn duration(seconds: Int) -> Text {
  if seconds < 120 { return "{seconds} s" }
  if seconds % 60 == 0 { "{seconds / 60} min" } else { "{seconds / 60} min {seconds % 60} s" }
}

expect duration(119) == "119 s"
expect duration(120) == "2 min"
expect duration(150) == "2 min 30 s"

pub fn percentage(per_thousand: Int) -> Text { "{per_thousand / 10}.{per_thousand % 10}%" }

expect percentage(977) == "97.7%"
expect percentage(1000) == "100.0%"

// Nothing is rounded, since these are the sizes that get ordered.
pub fn meters(millimeters: Int) -> Text {
  var fraction = (millimeters % 1000).zero_pad(3)
  while fraction.size > 1 and fraction.ends_with("0") { fraction.truncate(fraction.size - 1) }
  "{millimeters / 1000}.{fraction} m"
}

expect meters(3000) == "3.0 m"
expect meters(1050) == "1.05 m"
expect meters(11_212) == "11.212 m"

test "a size reads back to the millimeter" {
  for millimeters in 0..=30_000 {
    number =
      meters(millimeters).strip_suffix(" m")?.to_float() else panic("it's a number and a unit")
    expect (number * 1000.0).round() == F64(millimeters)
  }
}

// Why a form wasn't saved. `what` is "stop" or "size".
pub fn out_of_date(what: Str) -> Text {
  "This {what} has been changed or removed since you opened this form, so nothing was saved. Cancel to see the plan as it is now."
}

// Why a line has no costs or shift figures.
pub fn reason(why: NoFigures) -> Text {
  match why {
    :no_route => "The machine is on no route"
    :flagged => "A route is flagged"
    :ring => "The line is a ring"
    :always_stopped => "The stops take the whole shift"
    :too_slow(machine) => "{machine} is rated below this size's rate"
  }
}

// The two flags that a size can get. `what` names the pieces, or counts the routes.
pub fn too_wide_for(what: Str) -> Text { "Too wide for {what}" }
pub fn belts_need(bottle: Bottle) -> Text { "Belts need {bottle.slowest_belt_speed()} m/min" }
