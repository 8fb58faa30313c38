// Finding a typical stop again, after the plan may have changed.
import ./piece { Stop }

// A stop has no number, and a machine may have two that are identical. So it's known by its place
// in the list that was shown.
pub data ShownStop { machine_id: Int, stops: List<Stop>, index: Size } where index < stops.size

pub fn ShownStop.stop(self) -> Stop { @stops[@index] }

// Returns none if it has been changed or removed, or if it or a twin has and there's no telling
// which.
pub fn ShownStop.place_among(self, current: [Stop]) -> Size? {
  // The harm would be to save over something that the form didn't show.
  claim if result is some(place) { current.get(place) == @stops[@index] }

  // Changes to the other stops don't lose it.
  spec shown = @stops[@index]
  claim if current.count(it => it == shown) >= @stops.count(it => it == shown) {
    result is not none
  }

  claim if current.size >= @stops.size and current[@index] == shown { result == @index }

  stop = @stop()
  if current.size >= @stops.size and current[@index] == stop { return @index }
  if current.count(it => it == stop) < @stops.count(it => it == stop) { return none }

  // Twins keep their order.
  var twins_to_pass = @stops[..@index].count(it => it == stop)
  for place, other in current {
    if other != stop { continue }
    if twins_to_pass == 0 { return place }
    twins_to_pass -= 1
  }

  none
}
