// The offer of a holding table that would keep a neighbor running.
import icons { Icon }
import ../rules/remedy { Remedy, Setback, remedy_for }
import ../rules/spread { Direction }
import ../rules/stoppage { Stoppage }
import ../rules/wording { duration, meters }
import ../state/document
import ../state/line
import ../state/selection

pub view RemedyButton(stoppage: Stoppage, direction: Direction) {
  nearest = stoppage.spread(direction).arrivals.first() else return

  if remedy_for(nearest.route, direction, stoppage.seconds, stoppage.bottle, line.floor)
      is some(remedy) {
    <button class="small remedy" on.click={apply(remedy)}>
      <Icon name={icons.wrench}/>{describe(remedy)}
    </button>
    if remedy.gain(stoppage.machine.id, line.floor, stoppage.bottle, document.plan.shift_minutes)
        is some(gain) {
      <p class="gain">{promise(gain, stoppage.bottle.name)}</p>
    }
    for index, setback in remedy.setbacks(nearest.route, document.plan.bottles) key index {
      <p class="muted">{warn_of(setback)}</p>
    }
  } else {
    <p class="muted">"No table that fits in place of one straight piece would cover it."</p>
    <p class="muted">
      "Each was tried at that piece's length, giving up no spare room or reserve. A longer one may do."
    </p>
  }
}

fn describe(remedy: Remedy) -> Text {
  (name, holding) = (remedy.original.name(), remedy.holding)
  kept = if holding.reserve > 0 { ", {holding.reserve}% full" } else { "" }
  if remedy.original.shape is :holding(_) {
    return "Make {name} {meters(holding.width)} wide{kept}"
  }

  "Swap {name} for a table {meters(holding.width)} wide{kept}"
}

fn promise(gain: Int, size: Str) -> Text {
  if gain == 0 { return "With it, a shift gains no bottles of {size}." }
  "With it, a shift makes {gain} more {if gain == 1 { "bottle" } else { "bottles" }} of {size}."
}

fn warn_of(setback: Setback) -> Text {
  what = if setback.direction == :upstream { "spare room" } else { "reserve" }
  (before, after) = (duration(setback.before), duration(setback.after))
  "With {setback.bottle.name}, that would cut the {what} from {before} to {after}."
}

fn apply(remedy: Remedy) {
  document.rearrange(floor => remedy.put_on(floor))
  selection.select(remedy.original.id)
}
