import ./piece { Machine }
import ./samples { belt, line, oval }
import ./shown_stop { StopPlace }

const jam = Stop { cause: "Jam", seconds: 10, times_a_shift: 1 }
const edited = Stop { ..jam, seconds: 20 }

// With none for its stops, a belt has the first machine's number. The other machine is number 2.
fn plan_with(first: List<Stop>?, second: List<Stop> = []) -> Plan {
  floor = line([
    if first is some(stops) {
      :machine(Machine { name: "A", length: 2000, stops })
    } else {
      belt(2000)
    },
    :machine(Machine { name: "B", length: 2000, stops: second }),
  ])
  Plan { floor, bottles: [oval] }
}

fn form_after(plans: [Plan]) -> StopForm {
  place = StopPlace { machine_id: 1, index: 0 }
  var form = StopForm.changing(ShownStop.at(place, plan_with([jam]).floor) else panic("it's there"))
  for plan in plans { form.follow(plan.floor) }
  form
}

test "a form whose machine has gone says so before it saves to another, even one with its number" {
  now = plan_with(each<List<Stop>?>(none, []))
  var form = form_after([plan_with(none), now])
  expect not form.can_choose_machine()
  expect form.save(edited, now) is none and form.refusal == :machine_gone
  expect form.can_choose_machine()
  form.machine_id = 2
  expect form.save(edited, now) == plan_with(now.floor.stops_of(1), second: [edited])
}

test "a machine is back if it has the stops that it was last seen with" {
  other = Stop { ..jam, cause: "Other" }
  latest = plan_with([jam, other])
  var form = form_after([latest, plan_with(none)])
  expect form.save(edited, plan_with(none)) is none
  form.machine_id = 2
  form.follow(latest.floor)
  expect form.machine_id == 1 and form.refusal is none and not form.can_choose_machine()
  expect form.save(edited, latest) == plan_with([edited, other])
}
