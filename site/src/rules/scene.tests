import ./room { capacity }
import ./route { routes_on }
import ./samples { belt, holding, line, machine, oval }

// The lane holds 85, of which 40 are traveling. The table holds 112, and keeps 28 in reserve.
fn route() -> Route {
  routes_on(line([
    machine("A"),
    belt(2000),
    holding(2000, 400, reserve: 25),
    belt(2000),
    machine("B"),
  ]))[0]
}

const slim = Bottle { ..oval, width: 60 }

fn backed_up(halt: Halt, time: F64) -> Scene {
  :counted(room) = capacity(route(), slim) else panic("the bottle fits")
  backing_up(route(), slim, room, halt, time)
}

fn total(scene: Scene) -> Int { scene.moving.size + scene.queued.size + scene.stocks.sum() }

test "the picture gains the bottles that the running machine makes" {
  seconds = each(0..=64)
  scene = backed_up(Halt { start: 10, length: 200 }, F64(10 + seconds))
  expect (total(scene) - (68 + 2 * seconds)).abs() <= 1
}

test "a full route shows every bottle that it holds" {
  scene = backed_up(Halt { start: 0, length: 200 }, 65.0)
  expect scene.moving.is_empty() and scene.queued.size == 85 and scene.stocks == [0, 112, 0]
}

test "a table gives out its reserve before the lane after it empties" {
  halt = Halt { start: 0, length: 60 }
  covered = running_dry(route(), slim, halt, 15.0)
  expect covered.stocks == [0, 12, 0]
  expect covered.moving.size == 26 and covered.moving.all(distance => distance >= 2000.0)
  expect total(running_dry(route(), slim, halt, 40.0)) == 0
  expect running_dry(route(), slim, halt, 81.0).moving.size == 40
}
