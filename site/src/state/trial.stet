// The stop that's being tried out.
import ../rules/piece { Piece, StopSeconds }
import ../rules/stoppage { Stoppage }
import ./line

// A typical stop is known by its place in its machine's list, so the trial follows edits to it.
pub type Choice = typical(index: Size) | custom(StopSeconds)

const default_seconds: StopSeconds = 60

// A longer stoppage is sped up, so that it plays in this time.
const playing_seconds = 15.0

var chosen: (Int, Choice)? = none
var position = 0.0
pub var is_playing = false

// Until someone chooses, it's the machine that spends the most time stopped.
pub live machine = line.floor.machines().max_by(it => (it.id == @chosen?.0, seconds_a_shift(it)))

pub live choice: Choice = if @chosen is some((id, choice)) and id == @machine?.id {
  choice
} else {
  :typical(0)
}

pub live typical_stops = @machine?.stops() else []

pub live seconds: StopSeconds = match @choice {
  :typical(index) => @typical_stops.get(index)?.seconds else default_seconds
  :custom(length) => length
}

pub live stoppage = @machine.map(it => Stoppage(it, @seconds, line.routes, line.bottle))

live end = F64(@stoppage?.end() else 0)

// The moment that the floor shows, in seconds from the start of the stop.
pub live time = min(@position, @end)
pub live halted = @stoppage?.halted_at(@time) else Map()

fn seconds_a_shift(piece: Piece) -> Int {
  piece.stops().sum(stop => stop.seconds * stop.times_a_shift)
}

pub fn choose(machine_id: Int, stop: Choice = :typical(0)) {
  @chosen = (machine_id, stop)
  seek(0)
}

pub fn reset() {
  @chosen = none
  seek(0)
}

pub fn seek(second: Int) { (@position, @is_playing) = (F64(second), false) }

pub fn toggle_playing() {
  if @time >= @end { @position = 0.0 }
  @is_playing = not @is_playing
}

task play {
  run while @is_playing

  var last_frame = await Window.next_frame()
  while @position < @end {
    now = await Window.next_frame()

    // A hidden tab gets no frames, and shouldn't skip ahead when it's shown again.
    elapsed = min(now - last_frame, 250.0) / 1000.0
    last_frame = now
    @position += elapsed * max(1.0, @end / playing_seconds)
  }

  @is_playing = false
}
