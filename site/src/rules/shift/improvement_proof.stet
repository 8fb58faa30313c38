// The proof that more room or speed never lowers the bottles that a shift makes.
part of shift

// It has the same stops, and nowhere less top speed, rated speed, spare room or reserve.
pub spec fn is_no_worse(better: Line, line: Line, bottle: Bottle) -> Bool {
  better.routes.size == line.routes.size
    and better.is_ring() == line.is_ring()
    and (every at in 0..=line.routes.size {
      better.machine_at(at).stops() == line.machine_at(at).stops()
        and better.machine_at(at).top_speed() is some(faster)
        and line.machine_at(at).top_speed() is some(speed)
        and faster >= speed
        and is_rated_no_lower(better.machine_at(at), line.machine_at(at))
    })
    and every at, route in line.routes {
      if capacity(route, bottle) is :counted(room) {
        capacity(better.routes[at], bottle) is :counted(more)
          and more.spare >= room.spare
          and more.reserve >= room.reserve
      }
    }
}

// To have no rated speed is to have no limit.
spec fn is_rated_no_lower(better: Piece, machine: Piece) -> Bool {
  if better.rated_speed() is some(higher) {
    machine.rated_speed() is some(rated) and higher >= rated
  }
}

// The harm would be to talk someone out of a table, or a faster machine, that can only help.
pub proof fn more_room_or_speed_never_makes_fewer(
  line: Line,
  better: Line,
  bottle: Bottle,
  minutes: ShiftMinutes,
) {
  require is_no_worse(better, line, bottle)
  claim if forecast(line, bottle, minutes) returns :figured(before)
      and forecast(better, bottle, minutes) returns refigured {
    refigured is :figured(after) and after.output().bottles >= before.output().bottles
  }

  have_the_same_stops(line, better, bottle, line.routes.size + 1)
  if forecast(line, bottle, minutes) returns :figured(before)
      and forecast(better, bottle, minutes) returns :figured(after) {
    prove every later in 0..before.stations.size {
      every earlier in 0..=later { has_no_less_room(after, before, earlier, later) }
    } by {
      room_adds_up(line, better, before, after, minutes, earlier, later)
    }

    prove every one in before.stops {
      after.loss(one.position, one.stop.seconds).0 <= before.loss(one.position, one.stop.seconds).0
    } by {
      a_stop_costs_no_more(before, after, one.position, one.stop.seconds)
    }

    sum_le(
      before.stops,
      it => it.stop.times_a_shift * after.loss(it.position, it.stop.seconds).0,
      it => it.stop.times_a_shift * before.loss(it.position, it.stop.seconds).0,
    )
  }
}

proof fn have_the_same_stops(line: Line, better: Line, bottle: Bottle, count: Size) {
  require is_no_worse(better, line, bottle)
  claim stops_before(better, count) == stops_before(line, count)

  if count > 0 { have_the_same_stops(line, better, bottle, count - 1) }
}

spec fn has_no_less_room(after: Shift, before: Shift, earlier: Int, later: Int) -> Bool {
  (a, b) = (after.stations, before.stations)
  0 <= earlier <= later < min(a.size, b.size)
    and a[later].spare - a[earlier].spare >= b[later].spare - b[earlier].spare
    and a[later].reserve - a[earlier].reserve >= b[later].reserve - b[earlier].reserve
}

proof fn room_adds_up(
  line: Line,
  better: Line,
  before: Shift,
  after: Shift,
  minutes: ShiftMinutes,
  earlier: Size,
  later: Size,
) {
  require is_no_worse(better, line, before.bottle) and earlier <= later <= line.routes.size
  require before.is_of(line, before.bottle, minutes) and after.is_of(better, before.bottle, minutes)
  claim has_no_less_room(after, before, earlier, later)

  if earlier < later {
    room_adds_up(line, better, before, after, minutes, earlier, later - 1)
  }
}

proof fn a_stop_costs_no_more(before: Shift, after: Shift, stopped: Size, seconds: StopSeconds) {
  require after.bottle == before.bottle and after.between_stops == before.between_stops
  require stopped < before.stations.size and after.stations.size == before.stations.size
  require every later, it in before.stations {
    after.stations[later].top_rate >= it.top_rate
      and every earlier in 0..=later { has_no_less_room(after, before, earlier, later) }
  }

  claim after.loss(stopped, seconds).0 <= before.loss(stopped, seconds).0

  // Whichever machine holds the line back now made up no more before, and stood no less.
  if after.loss(stopped, seconds).1 is some(holder) {
    prove after.made_up(holder) >= before.made_up(holder)
    prove after.standing(holder, stopped, seconds) <= before.standing(holder, stopped, seconds)
  }
}
