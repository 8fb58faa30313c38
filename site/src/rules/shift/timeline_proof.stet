// The proof that a shift is counted from the same times as the timeline shows.
part of shift

// The count takes a shortcut to how long each machine stands. It gets just what the timeline does,
// for just the same machines.
pub proof fn machines_stand_as_in_the_timeline(
  routes: [Route],
  line: Line,
  shift: Shift,
  minutes: ShiftMinutes,
  stopped: Size,
  spread: Spread,
  seconds: StopSeconds,
) {
  require never_fork(routes) and line.is_whole(routes) and stopped <= line.routes.size
  require forecast(line, shift.bottle, minutes) == :figured(shift)
  require spread == spread_of(line.machine_at(stopped).id, spread.direction, routes, shift.bottle)

  spec is_upstream = spread.direction == :upstream
  spec count = if is_upstream { stopped } else { line.routes.size - stopped }
  claim spread.arrivals.size == count
  claim every i, arrival in spread.arrivals {
    shift.agrees_with(
      arrival,
      if is_upstream { stopped - 1 - i } else { stopped + 1 + i },
      stopped,
      seconds,
    )
  }

  // To go further, the spread would need a route beyond the line's end. To stop short, it would
  // need a flagged route or a ring.
  reached = spread.arrivals.size
  if is_upstream {
    reached_upstream(spread, routes, line, shift, minutes, stopped, min(count, reached))
    if reached > count {
      prove spread.arrivals[count].route.to.id == line.routes[0].from.id
    }

    if reached < count {
      next = line.routes[stopped - 1 - reached]
      prove next.to.id == (spread.arrivals.last()?.machine.id else line.machine_at(stopped).id)
      prove next.from.id != line.machine_at(stopped).id
    }
  } else {
    reached_downstream(spread, routes, line, shift, minutes, stopped, min(count, reached))
    if reached > count {
      prove spread.arrivals[count].route.from.id == line.routes[line.routes.size - 1].to.id
    }

    if reached < count {
      next = line.routes[stopped + reached]
      prove next.from.id == (spread.arrivals.last()?.machine.id else line.machine_at(stopped).id)
    }
  }
}

spec fn Shift.agrees_with(
  self,
  arrival: Arrival,
  position: Int,
  stopped: Size,
  seconds: StopSeconds,
) -> Bool {
  0 <= position < @stations.size
    and arrival.machine.id == @stations[position].machine.id
    and (arrival.halt(seconds, @bottle)?.length else 0) == @standing(position, stopped, seconds)
}

proof fn reached_upstream(
  spread: Spread,
  routes: [Route],
  line: Line,
  shift: Shift,
  minutes: ShiftMinutes,
  stopped: Size,
  count: Size,
) {
  require never_fork(routes) and line.is_whole(routes) and stopped <= line.routes.size
  require shift.is_of(line, shift.bottle, minutes)
  require spread == spread_of(line.machine_at(stopped).id, spread.direction, routes, shift.bottle)
  require spread.direction == :upstream and count <= stopped and count <= spread.arrivals.size
  claim every i in 0..count {
    spread.arrivals[i].route == line.routes[stopped - 1 - i]
      and spread.arrivals[i].cushion
        == shift.stations[stopped].spare - shift.stations[stopped - 1 - i].spare
  }

  if count > 0 {
    reached_upstream(spread, routes, line, shift, minutes, stopped, count - 1)
  }
}

proof fn reached_downstream(
  spread: Spread,
  routes: [Route],
  line: Line,
  shift: Shift,
  minutes: ShiftMinutes,
  stopped: Size,
  count: Size,
) {
  require never_fork(routes) and line.is_whole(routes) and stopped <= line.routes.size
  require shift.is_of(line, shift.bottle, minutes)
  require spread == spread_of(line.machine_at(stopped).id, spread.direction, routes, shift.bottle)
  require spread.direction == :downstream
    and stopped + count <= line.routes.size
    and count <= spread.arrivals.size
  claim every i in 0..count {
    spread.arrivals[i].route == line.routes[stopped + i]
      and spread.arrivals[i].cushion
        == shift.stations[stopped + 1 + i].reserve - shift.stations[stopped].reserve
  }

  if count > 0 {
    reached_downstream(spread, routes, line, shift, minutes, stopped, count - 1)
  }
}
