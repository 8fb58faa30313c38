// The panel in which an engineer stops one machine, and sees what happens to the others.
import icons { Icon }
import ../rules/shift { Cost }
import ../rules/shown_stop { StopPlace }
import ../rules/spread { Direction, Outcome }
import ../rules/stoppage { Stoppage }
import ../rules/wording { duration, reason }
import ../state/line
import ../state/trial
import ./field { Field }
import ./remedy_button { RemedyButton }
import ./timeline { Timeline }
import ./tones { tone }

pub view TrialPanel() {
  <section class="trial" id="trial" aria-label="Try a stop">
    if trial.stoppage is some(stoppage) {
      <StopPicker machine_id={stoppage.machine.id}/>
      for direction in Direction.all { <Verdict stoppage={stoppage} direction={direction}/> }
      <TrialCost machine_id={stoppage.machine.id}/>
      <Timeline stoppage={stoppage}/>
    } else {
      <p class="empty">
        "Add two machines and join them with conveyors. You can then stop one, and see how long the other keeps running."
      </p>
    }
  </section>
}

view StopPicker(machine_id: Int) {
  <div class="stop-fields">
    <label>
      "What if this stops"
      <select value={machine_id} on.change={trial.choose_machine(value)}>
        for machine in line.floor.machines() {
          <option value="{machine.id}">{machine.name()}</option>
        }
      </select>
    </label>
    <Field label="For (seconds)" current={trial.seconds}>
      view input(seconds) {
        <input
          inputmode="numeric"
          value={seconds}
          on.change={trial.choose_length(machine_id, value)}
        />
      }
    </Field>
  </div>
  <div class="typical-stops">
    for index, stop in trial.typical_stops key index {
      <button
        class="small"
        aria-pressed={trial.typical_index == index}
        on.click={trial.choose_stop(StopPlace { machine_id, index })}
      >
        "{stop.cause}, {stop.seconds} s"
      </button>
    }
  </div>
}

view Verdict(stoppage: Stoppage, direction: Direction) {
  outcome = stoppage.outcome(direction)
  (headline, detail) = describe(outcome, direction)
  id: HtmlName = "verdict-{direction.name}"

  <div id={id} class="verdict {direction.name} {tone(outcome, direction)}">
    <Icon name={if direction == :upstream { icons.chevrons_left } else { icons.chevrons_right }}/>
    <div>
      <h2>{headline}</h2>
      <p>{detail}</p>
      if outcome is :stops(_, _) {
        <RemedyButton stoppage={stoppage} direction={direction} verdict_id={id}/>
      }
    </div>
  </div>
}

view TrialCost(machine_id: Int) {
  (headline, detail) = match line.forecast_for(machine_id) {
    :no_figures(why) => ("No figure for its cost", "{reason(why)}.")
    :figured(shift) => describe_cost(shift.cost(machine_id, trial.seconds))
  }

  <div class="cost">
    <Icon name={icons.timer}/>
    <div>
      <h2>{headline}</h2>
      <p>{detail}</p>
    </div>
  </div>
}

fn describe_cost(cost: Cost) -> (Text, Text) {
  recovery = if cost.catching_up == 0 {
    "There's nothing to catch up."
  } else {
    "Catching up takes {duration(cost.catching_up)}."
  }

  holder = cost.held_back_by else return ("This stop costs nothing", recovery)
  ("This stop costs {duration(cost.seconds)}", "{holder} holds the line back. {recovery}")
}

fn describe(outcome: Outcome, direction: Direction) -> (Text, Text) {
  match outcome {
    :no_neighbor => ("Nothing {direction.name}", "No machine is joined on this side.")
    :flagged(neighbor) =>
      ("No figure for {neighbor}", "This bottle can't run on the route {direction.name}.")
    :keeps_running(neighbor, margin) =>
      ("{neighbor} keeps running", "It has {duration(margin)} to spare.")
    :stops(neighbor, halt) if direction == :upstream => (
      "{neighbor} backs up after {duration(halt.start)}",
      "The spare room fills, and it stands for {duration(halt.length)}.",
    )
    :stops(neighbor, halt) => (
      "{neighbor} runs dry after {duration(halt.start)}",
      "The gap reaches it, and it stands for {duration(halt.length)}.",
    )
    :stops_the_other_way(neighbor, halt) => (
      "{neighbor} is reached the other way",
      "The stop comes round the ring after {duration(halt.start)}, and it stands for {duration(halt.length)}.",
    )
  }
}
