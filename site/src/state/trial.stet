// The stop that's being tried out.
import ../rules/piece { Piece, StopSeconds }
import ../rules/stoppage { Stoppage }
import ./line

// A typical stop is known by its place in its machine's list, so the trial follows edits to it.
pub type Choice = typical(index: Size) | custom(StopSeconds)

const default_seconds: StopSeconds = 60

var chosen: (Int, Choice)? = none

// Until someone chooses, it's the machine that spends the most time stopped.
pub live machine = line.floor.machines().max_by(it => (it.id == @chosen?.0, seconds_a_shift(it)))

pub live choice: Choice = if @chosen is some((id, choice)) and id == @machine?.id {
  choice
} else {
  :typical(0)
}

pub live typical_stops = @machine?.stops() else []

pub live seconds: StopSeconds = match @choice {
  :typical(index) => @typical_stops.get(index)?.seconds else default_seconds
  :custom(length) => length
}

pub live stoppage = @machine.map(it => Stoppage(it, @seconds, line.routes, line.bottle))

fn seconds_a_shift(piece: Piece) -> Int {
  piece.stops().sum(stop => stop.seconds * stop.times_a_shift)
}

pub fn choose(machine_id: Int, stop: Choice = :typical(0)) { @chosen = (machine_id, stop) }
