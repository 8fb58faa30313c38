// A bar for each machine, which shows when it stands still.
import ../rules/stoppage { Effect, Status, Stoppage }

pub view Timeline(stoppage: Stoppage) {
  end = stoppage.end()

  <div class="timeline">
    <ol aria-label="When each machine stands still">
      for index, effect in stoppage.effects() key index { <Bar effect={effect} end={end}/> }
    </ol>
    <ul class="legend">
      for status in Status.all { <li class={status.name}>{status.label}</li> }
    </ul>
  </div>
}

view Bar(effect: Effect, end: Int) {
  <li>
    <b>{effect.name}</b>
    if effect.halt is some(halt) {
      <span>"{effect.status.label} from {halt.start} to {halt.end()} s"</span>
    } else {
      <span>"Keeps running"</span>
    }
    <div class="track">
      if effect.halt is some(halt) {
        <div
          class="halt {effect.status.name}"
          style.left="{percent(F64(halt.start), end)}%"
          style.width="{percent(F64(halt.length), end)}%"
        ></div>
      }
    </div>
  </li>
}

fn percent(seconds: F64, end: Int) -> F64 { 100.0 * seconds / F64(end) }
