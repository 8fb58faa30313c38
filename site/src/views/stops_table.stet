// Each typical stop, compared with the room on both sides of its machine, and what it costs.
import fields
import icons { Icon }
import extra/data_table { column }
import ../rules/piece { Piece, Stop }
import ../rules/shown_stop { ShownStop, StopPlace }
import ../rules/spread { Direction, Outcome }
import ../rules/stop_form { StopForm }
import ../rules/stoppage { Stoppage }
import ../rules/wording { duration, reason }
import ../state/document
import ../state/line
import ../state/trial
import ./clicks { is_repeat }
import ./results { Results }
import ./stop_dialog { StopDialog }
import ./tones { tone }

// Rows are made afresh at each change, so a place is enough. A ShownStop in each would repeat its
// machine's whole list, which is slow if that's long.
data StopRow { place: StopPlace, machine: Text, stop: Stop }

StopRow is fields.Fields

pub view StopsTable() {
  var form: StopForm? = none

  live rows = line.floor.machines().flat_map(rows_for)
  live columns = [
    column("stop.cause", "Stop", cell_class: "wrap"),
    column("machine", "Machine"),
    column("stop.seconds", "Lasts"),
    column("stop.times_a_shift", "A shift"),
    column("upstream", "Upstream", cell_class: "wrap", has_data: false),
    column("downstream", "Downstream", cell_class: "wrap", has_data: false),
    column("cost", "Cost", cell_class: "wrap", has_data: false),
    data_table.actions_column("Actions", width: 120),
  ]
  live table = data_table.table(@rows, row => "{row.place.machine_id} {row.place.index}", @columns)

  <div class="lead">
    <p>
      "What each stop does to the machine's neighbors with the {line.bottle.name} bottle, if the line has caught up since the last one. Its cost is the time that the line can't make up before the next."
    </p>
    <button
      disabled={trial.machine is none}
      on.click={@form = StopForm.adding((trial.machine else return).id)}
    >
      <Icon name={icons.plus}/>"Add a stop"
    </button>
  </div>
  <Results table={@table} label="Typical stops compared" empty="No machine has a typical stop yet.">
    view cell(row, field) {
      match field {
        "stop.seconds" => "{duration(row.stop.seconds)}"
        "stop.times_a_shift" => "{row.stop.times_a_shift}×"
        "upstream" => <Comparison row={row} direction={:upstream}/>
        "downstream" => <Comparison row={row} direction={:downstream}/>
        "cost" => <StopCost row={row}/>
        "actions" => <Actions row={row} on.edit={@form = StopForm.changing(value)}/>
        else => "{@table.cell_text(row, field)}"
      }
    }
  </Results>
  if @form is some(form) { <StopDialog opened={form} on.close={@form = none}/> }
}

fn rows_for(machine: Piece) -> List<StopRow> {
  typical = machine.stops()
  List.filled_by(typical.size, index => StopRow {
    place: StopPlace { machine_id: machine.id, index },
    machine: machine.name(),
    stop: typical[index],
  })
}

view Comparison(row: StopRow, direction: Direction) {
  machine = line.floor.piece(row.place.machine_id) else return
  outcome = Stoppage(machine, row.stop.seconds, line.routes, line.bottle).outcome(direction)
  (headline, detail) = describe(outcome)

  <div class="comparison {tone(outcome, direction)}">{headline}<small>{detail}</small></div>
}

fn describe(outcome: Outcome) -> (Text, Text) {
  match outcome {
    :no_neighbor => ("No machine", "")
    :flagged(neighbor) => ("No figure for {neighbor}", "The route is flagged")
    :keeps_running(neighbor, margin) => ("{neighbor} keeps running", "{duration(margin)} to spare")
    :stops(neighbor, halt) => ("{neighbor} stands for {duration(halt.length)}", "")
    :stops_the_other_way(neighbor, halt) =>
      ("{neighbor} stands for {duration(halt.length)}", "Reached the other way round the ring")
  }
}

view StopCost(row: StopRow) {
  match line.forecast_for(row.place.machine_id) {
    :no_figures(why) => <div class="comparison alone">"No figure"<small>{reason(why)}</small></div>
    :figured(shift) => {
      cost = shift.cost(row.place.machine_id, row.stop.seconds)
      if cost.held_back_by is some(holder) {
        <div class="comparison stopped">
          "{duration(cost.seconds)} each, {duration(cost.seconds * row.stop.times_a_shift)} a shift"
          <small>"{holder} holds the line back"</small>
        </div>
      } else {
        <div class="comparison running">"Nothing"</div>
      }
    }
  }
}

view Actions(row: StopRow, on.edit: ShownStop) {
  fn play() {
    trial.choose_stop(row.place)
    trial.toggle_playing()
    Window.scroll("html", 0, 0)
  }

  fn change() {
    on.edit(ShownStop.at(row.place, document.plan.floor) else return)
  }

  // Stet drops the rest of a double click that lands on another control. But a row is known by its
  // place, so the machine's next stop takes over this very button.
  fn remove(event: PointerEvent) {
    if is_repeat(event) { return }
    document.commit(document.plan.without_stop(row.place) else return)
  }

  cause = row.stop.cause

  <div class="tools">
    <button class="ghost icon" aria-label="Play {cause}" data-tip="Play" on.click={play()}>
      <Icon name={icons.play}/>
    </button>
    <button class="ghost icon" aria-label="Change {cause}" data-tip="Change" on.click={change()}>
      <Icon name={icons.pencil}/>
    </button>
    <button
      class="ghost icon"
      aria-label="Remove {cause}"
      data-tip="Remove"
      on.click={remove(event)}
    >
      <Icon name={icons.trash_2}/>
    </button>
  </div>
}
