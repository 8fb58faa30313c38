// Remembering a typical stop, and finding it again after the plan may have changed.
//
// There are two ways to find it. The form could save over a stop that nobody chose, so it asks for
// `sure_index`, and refuses if there's none. The trial changes nothing, and has to show some stop,
// so it takes `guessed_index`.
import ./floor { Floor }
import ./piece { Stop }

// Where a stop is just now. Any change to the plan may put another stop there.
pub data StopPlace { machine_id: Int, index: Size }

// A stop has no number, and a machine may have two that are identical. So it's remembered by its
// place in the list that was shown.
pub data ShownStop { place: StopPlace, stops: List<Stop> } where place.index < stops.size

// Returns none if there's no stop at this place.
pub fn ShownStop.at(place: StopPlace, floor: Floor) -> ShownStop? {
  stops = try floor.stops_of(place.machine_id)
  if place.index < stops.size { ShownStop { place, stops } } else { none }
}

pub fn ShownStop.stop(self) -> Stop { @stops[@place.index] }

// Returns none if it has been changed or removed, or if it or a twin has and there's no telling
// which.
pub fn ShownStop.sure_index(self, current: [Stop]) -> Size? {
  // The harm would be to save over something that the form didn't show.
  claim if result is some(index) { current.get(index) == @stops[@place.index] }

  // Changes to the other stops don't lose it.
  spec shown = @stops[@place.index]
  claim if current.count(it => it == shown) >= @stops.count(it => it == shown) {
    result is not none
  }

  claim if current.size >= @stops.size and current[@place.index] == shown { result == @place.index }

  stop = @stop()
  if current.size >= @stops.size and current[@place.index] == stop { return @place.index }
  if current.count(it => it == stop) < @stops.count(it => it == stop) { return none }

  // Twins keep their order.
  var twins_to_pass = @stops[..@place.index].count(it => it == stop)
  for index, other in current {
    if other != stop { continue }
    if twins_to_pass == 0 { return index }
    twins_to_pass -= 1
  }

  none
}

// The clues that a stop is the one that was shown. Each outweighs all of those after it.
data Likeness {
  has_same_values: Bool,

  // An edit leaves a stop that wasn't in the list before.
  is_new: Bool,
  has_same_cause: Bool,
  has_same_index: Bool,
}

Likeness is Ordered

// This follows the stop as it's edited, or as the others come and go. If the stop itself has gone,
// it gives the likeliest of the rest, and none only if there are no others.
pub fn ShownStop.guessed_index(self, current: [Stop]) -> Size? {
  shown = @stop()
  List.filled_by(current.size, index => Size(index)).max_by(index => Likeness {
    has_same_values: current[index] == shown,
    is_new: not @stops.has(current[index]),
    has_same_cause: current[index].cause == shown.cause,
    has_same_index: index == @place.index,
  })
}
