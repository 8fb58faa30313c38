// The stop that's being tried out.
import ../rules/piece { Piece, Stop, StopSeconds }
import ../rules/stoppage { Stoppage }
import ./line

// A typical stop is given by its place in its machine's list.
pub type Choice = typical(index: Size) | custom(StopSeconds)

const default_seconds: StopSeconds = 60

// A longer stoppage is sped up, so that it plays in this time.
const playing_seconds = 15.0

// `stops` are the machine's typical stops as they were at the time.
data Chosen { machine_id: Int, choice: Choice, stops: List<Stop> }

var chosen: Chosen? = none
var position = 0.0
pub var is_playing = false

// Until someone chooses, it's the machine that spends the most time stopped.
pub live machine =
  line.floor.machines().max_by(it => (it.id == @chosen?.machine_id, seconds_a_shift(it)))

pub live choice: Choice = if @chosen is some(chosen) and chosen.machine_id == @machine?.id {
  chosen.among(@typical_stops)
} else {
  :typical(0)
}

pub live typical_stops = @machine?.stops() else []

pub live seconds: StopSeconds = match @choice {
  :typical(index) => @typical_stops.get(index)?.seconds else default_seconds
  :custom(length) => length
}

pub live stoppage = @machine.map(it => Stoppage(it, @seconds, line.routes, line.bottle))

live end = F64(@stoppage?.end() else 0)

// The moment that the floor shows, in seconds from the start of the stop.
pub live time = min(@position, @end)
pub live halted = @stoppage?.halted_at(@time) else Map()

// The trial follows its stop as that's edited, or as the others come and go. If the stop itself has
// gone, the likeliest of the rest is tried.
fn Chosen.among(self, current: [Stop]) -> Choice {
  :typical(place) = @choice else return @choice
  original = @stops.get(place) else return :typical(0)
  likeliest = List.filled_by(current.size, index => Size(index)).max_by(at => {
    stop = current[at]
    (stop == original, not @stops.has(stop), stop.cause == original.cause, at == place)
  })

  :typical(likeliest else 0)
}

fn seconds_a_shift(piece: Piece) -> Int {
  piece.stops().sum(stop => stop.seconds * stop.times_a_shift)
}

pub fn choose(machine_id: Int, stop: Choice = :typical(0)) {
  stops = line.floor.piece(machine_id)?.stops() else []
  @chosen = Chosen { machine_id, choice: stop, stops }
  seek(0)
}

pub fn reset() {
  @chosen = none
  seek(0)
}

pub fn seek(second: Int) { (@position, @is_playing) = (F64(second), false) }

pub fn toggle_playing() {
  if @time >= @end { @position = 0.0 }
  @is_playing = not @is_playing
}

task play {
  run while @is_playing

  var last_frame = await Window.next_frame()
  while @position < @end {
    now = await Window.next_frame()

    // A hidden tab gets no frames, and shouldn't skip ahead when it's shown again.
    elapsed = min(now - last_frame, 250.0) / 1000.0
    last_frame = now
    @position += elapsed * max(1.0, @end / playing_seconds)
  }

  @is_playing = false
}
