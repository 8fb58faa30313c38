// The timeline's rows, which say when a stop halts each machine.
part of stoppage

pub table Status | label: Str {
  running        | "Running"
  stopped        | "Stopped"
  blocked        | "Backed up"
  starved        | "No bottles"
  both_sides     | "Halted from both sides"
}

// A machine has this `status` during its halt, and is running at all other times. One that's halted
// from both sides may run for part of its halt too.
pub data Effect { machine_id: Int, name: Text, status: Status, halt: Halt? }

spec fn Effect.is_for(self, machine: Piece, status: Status, halt: Halt?) -> Bool {
  @machine_id == machine.id and @name == machine.name() and @status == status and @halt == halt
}

// The timeline's rows: the machines that are joined to the one that stops, in the direction of
// flow.
pub fn Stoppage.effects(self) -> List<Effect> {
  // The harm would be to show one machine in two states at once, or to say "Keeps running" of one
  // that the stop halts.
  claim result.all_distinct(row => row.machine_id)
  claim every row in result { row.halt is not none or not @halts(row.machine_id) }

  claim are_rows_for(result, @effects_each_way())

  one_row_each(@effects_each_way())
}

// No machine is left out, and a line that reaches none twice keeps its order.
spec fn are_rows_for(rows: [Effect], effects: [Effect]) -> Bool {
  (every effect in effects {
    any row in rows { row.machine_id == effect.machine_id }
  })
    and (every row in rows { row.covers(effects) and row.comes_from(effects) })
    and if effects.all_distinct(effect => effect.machine_id) { rows == effects }
}

// Each of its machine's halts is within this row's.
spec fn Effect.covers(self, effects: [Effect]) -> Bool {
  every effect in effects {
    if effect.machine_id == @machine_id and effect.halt is some(part) {
      @halt is some(whole) and whole.start <= part.start and part.end() <= whole.end()
    }
  }
}

// A machine that's halted twice has a row from one halt's start to one's end. Any other's row is
// just what the stop does to it from one side.
spec fn Effect.comes_from(self, effects: [Effect]) -> Bool {
  if effects.count(it => it.machine_id == @machine_id and it.halt is not none) < 2 {
    return effects.has(self)
  }

  whole = @halt else return false
  @status == :both_sides
    and (any it in effects {
      it.machine_id == @machine_id and it.name == @name and it.halt is not none
    })
    and (any it in effects {
      it.machine_id == @machine_id and it.halt?.start == whole.start
    })
    and any it in effects {
      it.machine_id == @machine_id and it.halt?.end() == whole.end()
    }
}

// On a ring, a machine's row takes its place downstream, unless it only backs up.
fn one_row_each(effects: [Effect]) -> List<Effect> {
  claim result.all_distinct(row => row.machine_id) and are_rows_for(result, effects)

  var rows = List<Effect>()
  for at, effect in effects {
    invariant rows.all_distinct(row => row.machine_id) and are_rows_for(rows, effects[..at])

    index = rows.find_where(row => row.machine_id == effect.machine_id) else {
      rows.push(effect)
      continue
    }

    if rows[index].halt is some(first) {
      second = effect.halt else continue
      (start, end) = (min(first.start, second.start), max(first.end(), second.end()))
      rows.remove(index)
      rows.push(Effect { ..effect, status: :both_sides, halt: Halt { start, length: end - start } })
    } else {
      rows.remove(index)
      rows.push(effect)
    }
  }

  rows
}

// On a ring, this has each other machine twice.
fn Stoppage.effects_each_way(self) -> List<Effect> {
  spec middle = @upstream.arrivals.size
  claim result.size == middle + 1 + @downstream.arrivals.size
  claim result[middle].is_for(@machine, :stopped, Halt { start: 0, length: @seconds })
  claim every i, arrival in @upstream.arrivals {
    result[middle - 1 - i].is_for(arrival.machine, :blocked, arrival.halt(@seconds, @bottle))
  }

  claim every i, arrival in @downstream.arrivals {
    result[middle + 1 + i].is_for(arrival.machine, :starved, arrival.halt(@seconds, @bottle))
  }

  own = Effect {
    machine_id: @machine.id,
    name: @machine.name(),
    status: :stopped,
    halt: Halt { start: 0, length: @seconds },
  }

  before = @upstream.arrivals.reversed().map(arrival => @effect_of(arrival, :blocked))
  after = @downstream.arrivals.map(arrival => @effect_of(arrival, :starved))
  before + [own] + after
}

fn Stoppage.effect_of(self, arrival: Arrival, status: Status) -> Effect {
  halt = arrival.halt(@seconds, @bottle)
  Effect { machine_id: arrival.machine.id, name: arrival.machine.name(), status, halt }
}

// The second at which every machine is running again.
pub fn Stoppage.end(self) -> Int {
  @effects().filter_map(effect => effect.halt?.end()).max() else @seconds
}
