// The stop that's being tried out.
import ../rules/piece { Piece, StopSeconds }
import ../rules/shown_stop { ShownStop, StopPlace }
import ../rules/stoppage { Stoppage }
import ./line

const default_seconds: StopSeconds = 60

// A longer stoppage is sped up, so that it plays in this time.
const playing_seconds = 15.0

// A machine is chosen `alone` if it has no typical stop yet.
type Choice =
  | typical(ShownStop)
  | custom(machine_id: Int, seconds: StopSeconds)
  | alone(machine_id: Int)

fn Choice.machine_id(self) -> Int {
  match self {
    :typical(shown) => shown.place.machine_id
    :custom(id, _) | :alone(id) => id
  }
}

var chosen: Choice? = none
var position = 0.0
pub var is_playing = false

// Until someone chooses, it's the machine that spends the most time stopped.
pub live machine =
  line.floor.machines().max_by(it => (it.id == @chosen?.machine_id(), seconds_a_shift(it)))

pub live typical_stops = @machine?.stops() else []

// A choice doesn't count while its machine is off the floor.
live choice = if @chosen?.machine_id() == @machine?.id { @chosen } else { none }

// Which of the typical stops is being tried, if any is.
pub live typical_index: Size? = match @choice {
  some(:typical(shown)) => shown.guessed_index(@typical_stops)
  some(:custom(_, _)) => none
  some(:alone(_)) | none => if @typical_stops.is_empty() { none } else { 0 }
}

pub live seconds: StopSeconds = if @choice is some(:custom(_, length)) {
  length
} else {
  @typical_index.map(index => @typical_stops[index].seconds) else default_seconds
}

pub live stoppage = @machine.map(it => Stoppage(it, @seconds, line.routes, line.bottle))

live end = F64(@stoppage?.end() else 0)

// The moment that the floor shows, in seconds from the start of the stop.
pub live time = min(@position, @end)
pub live halted = @stoppage?.halted_at(@time) else Map()

fn seconds_a_shift(piece: Piece) -> Int {
  piece.stops().sum(stop => stop.seconds * stop.times_a_shift)
}

pub fn choose_machine(machine_id: Int) { choose_stop(StopPlace { machine_id, index: 0 }) }

pub fn choose_stop(place: StopPlace) {
  shown = ShownStop.at(place, line.floor) else return choose(:alone(place.machine_id))
  choose(:typical(shown))
}

pub fn choose_length(machine_id: Int, length: StopSeconds) { choose(:custom(machine_id, length)) }

pub fn reset() { choose(none) }

fn choose(next: Choice?) {
  @chosen = next
  seek(0)
}

pub fn seek(second: Int) { (@position, @is_playing) = (F64(second), false) }

pub fn toggle_playing() {
  if @time >= @end { @position = 0.0 }
  @is_playing = not @is_playing
}

task play {
  run while @is_playing

  var last_frame = await Window.next_frame()
  while @position < @end {
    now = await Window.next_frame()

    // A hidden tab gets no frames, and shouldn't skip ahead when it's shown again.
    elapsed = min(now - last_frame, 250.0) / 1000.0
    last_frame = now
    @position += elapsed * max(1.0, @end / playing_seconds)
  }

  @is_playing = false
}
