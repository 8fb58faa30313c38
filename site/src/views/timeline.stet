// A bar for each machine, which shows when it stands still.
import icons { Icon }
import ../rules/stoppage { Effect, Status, Stoppage }
import ../state/trial

pub view Timeline(stoppage: Stoppage) {
  (end, effects) = (stoppage.end(), stoppage.effects())

  <div class="timeline">
    <Player end={end}/>
    <ol aria-label="When each machine stands still">
      for effect in effects key effect.machine_id { <Bar effect={effect} end={end}/> }
    </ol>
    <ul class="legend">
      for status in Status.all {
        if status != :both_sides or effects.any(it => it.status == status) {
          <li class={status.name}>{status.label}</li>
        }
      }
    </ul>
  </div>
}

view Player(end: Int) {
  second = trial.time.floor().to_int_clamped(0, end)

  <div class="player">
    <button class="primary" on.click={trial.toggle_playing()}>
      if trial.is_playing {
        <Icon name={icons.pause}/>"Pause"
      } else {
        <Icon name={icons.play}/>"Play"
      }
    </button>
    <input
      type="range"
      aria-label="Seconds into the stop"
      min="0"
      max={end}
      value={second}
      on.input={trial.seek(value)}
    />
    <span role="timer">"{second} s"</span>
  </div>
}

view Bar(effect: Effect, end: Int) {
  <li>
    <b>{effect.name}</b>
    if effect.halt is some(halt) and effect.status == :both_sides {
      <span>"{effect.status.label} between {halt.start} and {halt.end()} s"</span>
    } else if effect.halt is some(halt) {
      <span>"{effect.status.label} from {halt.start} to {halt.end()} s"</span>
    } else {
      <span>"Keeps running"</span>
    }
    <div class="track">
      if effect.halt is some(halt) {
        <div
          class="halt {effect.status.name}"
          style.left="{percent(F64(halt.start), end)}%"
          style.width="{percent(F64(halt.length), end)}%"
        ></div>
      }
      <div class="now" style.left="{percent(trial.time, end)}%"></div>
    </div>
  </li>
}

fn percent(seconds: F64, end: Int) -> F64 { 100.0 * seconds / F64(end) }
