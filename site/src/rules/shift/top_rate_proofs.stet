// The proofs that a shift keeps to each machine's top rate, and that only its limits set that.
part of shift

// How long the machine at `position` stands in all, through these stops.
spec fn Shift.time_standing(self, position: Size, stops: [LineStop]) -> Int {
  stops.sum(it => it.stop.times_a_shift * @standing(position, it.position, it.stop.seconds))
}

// The harm would be to promise more bottles than one of the machines could handle, at its top rate,
// in the part of the shift that it isn't standing.
pub proof fn no_machine_is_asked_for_too_much(shift: Shift, position: Size) {
  require position < shift.stations.size

  spec working = shift.length - shift.time_standing(position, shift.stops)
  claim shift.output().bottles * 60 <= shift.stations[position].top_rate * working

  standing_is_lost_or_made_up(shift, position, shift.stops)

  // It only makes up time between stops, and it's working for all of that.
  times = times_stopped(shift.stops)
  prove times * shift.between_stops <= working
  (made_up, surplus) = (shift.made_up(position), shift.surplus(position))
  prove times * (made_up * shift.bottle.per_minute) <= times * (shift.between_stops * surplus)
  prove times * shift.between_stops * surplus <= working * surplus
}

// The same harm, measured by the nameplate itself, however low that is.
pub proof fn no_nameplate_is_exceeded(
  line: Line,
  bottle: Bottle,
  minutes: ShiftMinutes,
  position: Size,
) {
  require position <= line.routes.size
  claim if forecast(line, bottle, minutes) returns :figured(shift)
      and line.machine_at(position).rated_speed() is some(rated) {
    shift.output().bottles * 60
      <= rated * (minutes * 60 - shift.time_standing(position, shift.stops))
  }

  if forecast(line, bottle, minutes) returns :figured(shift) {
    no_machine_is_asked_for_too_much(shift, position)
    standing_is_lost_or_made_up(shift, position, shift.stops)
    if line.machine_at(position).rated_speed() is some(rated) {
      (top_rate, working) = (
        shift.stations[position].top_rate,
        shift.length - shift.time_standing(position, shift.stops),
      )
      prove top_rate <= rated and working > 0
      prove top_rate * working <= rated * working
    }
  }
}

proof fn standing_is_lost_or_made_up(shift: Shift, position: Size, stops: [LineStop]) {
  require position < shift.stations.size and every it in stops { it.position < shift.stations.size }

  spec stood = shift.time_standing(position, stops)
  claim stood <= time_stopped(stops)
  claim stood <= shift.time_lost(stops) + times_stopped(stops) * shift.made_up(position)

  if stops.last() is some(last) {
    standing_is_lost_or_made_up(shift, position, stops[..stops.size - 1])
    (times, seconds) = (last.stop.times_a_shift, last.stop.seconds)
    prove times * shift.standing(position, last.position, seconds)
      <= times * shift.loss(last.position, seconds).0 + times * shift.made_up(position)
  }
}

// The harm would be to change the figures of someone who has entered no rated speed.
pub proof fn an_unrated_line_has_only_its_other_limits(
  line: Line,
  bottle: Bottle,
  minutes: ShiftMinutes,
) {
  require every at in 0..=line.routes.size { line.machine_at(at).rated_speed() is none }
  claim forecast(line, bottle, minutes) is not :no_figures(:too_slow(_))
  claim if forecast(line, bottle, minutes) returns :figured(shift) {
    every it in shift.stations {
      it.machine.top_speed() is some(percent)
        and it.top_rate
          == min(bottle.per_minute * percent / 100, bottle.belt_speed * 1000 / bottle.length)
    }
  }
}
