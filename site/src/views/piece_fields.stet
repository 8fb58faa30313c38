// The fields for a piece's sizes. Each field's type turns down a value that's out of range.
import ../rules/piece { Belt, Bend, HoldingTable, Length, Machine, Piece }
import ../state/selection { reshape }
import ./field { Field }

pub view PieceFields(piece: Piece) {
  match piece.shape {
    :machine(machine) => <MachineFields machine={machine}/>
    :belt(belt) => <BeltFields belt={belt}/>
    :bend(bend) => <BendFields bend={bend}/>
    :holding(holding) => <TableFields holding={holding}/>
  }
  <Field label="Lane (mm)" current={piece.lane_width}>
    view input(lane_width) {
      <input
        data-tip="The clear width between the guide rails"
        inputmode="numeric"
        value={lane_width}
        on.change={selection.set_lane_width(value)}
      />
    }
  </Field>
  if not piece.is_machine() {
    <label class="on-site">
      "On site"
      <input
        data-tip="A piece that's on site isn't ordered"
        type="checkbox"
        checked={piece.is_on_site}
        on.change={selection.set_on_site(checked)}
      />
    </label>
  }
}

view MachineFields(machine: Machine) {
  <Field class="roomy" label="Name" current={machine.name}>
    view input(name) {
      <input value={name} on.change={reshape(:machine(Machine { ..machine, name: value }))}/>
    }
  </Field>
  <LengthField
    current={machine.length}
    on.enter={reshape(:machine(Machine { ..machine, length: value }))}
  />
  <Field label="Top speed (%)" current={machine.top_speed}>
    view input(top_speed) {
      <input
        data-tip="How fast it can run to catch up, as a share of a size's rate"
        inputmode="numeric"
        value={top_speed}
        on.change={reshape(:machine(Machine { ..machine, top_speed: value }))}
      />
    }
  </Field>
  <Field class="rated" label="Rated speed (bottles/min)" current={machine.rated_speed}>
    view input(rated_speed) {
      <input
        data-tip="The most that its nameplate allows, for every size. Leave it empty for none"
        inputmode="numeric"
        value={rated_speed}
        on.change={reshape(:machine(Machine { ..machine, rated_speed: value }))}
      />
    }
  </Field>
}

view BeltFields(belt: Belt) {
  <button on.click={reshape(:holding(HoldingTable { length: belt.length, width: 1000 }))}>
    "Swap for a table"
  </button>
  <LengthField current={belt.length} on.enter={reshape(:belt(Belt { length: value }))}/>
}

view BendFields(bend: Bend) {
  <button on.click={reshape(:bend(Bend { ..bend, side: bend.side.opposite() }))}>
    "Bend {bend.side.opposite().name} instead"
  </button>
  <Field label="Radius (mm)" current={bend.radius}>
    view input(radius) {
      <input
        inputmode="numeric"
        value={radius}
        on.change={reshape(:bend(Bend { ..bend, radius: value }))}
      />
    }
  </Field>
}

view TableFields(holding: HoldingTable) {
  <button on.click={reshape(:belt(Belt { length: holding.length }))}>"Swap for a belt"</button>
  <LengthField
    current={holding.length}
    on.enter={reshape(:holding(HoldingTable { ..holding, length: value }))}
  />
  <Field label="Width (mm)" current={holding.width}>
    view input(width) {
      <input
        inputmode="numeric"
        value={width}
        on.change={reshape(:holding(HoldingTable { ..holding, width: value }))}
      />
    }
  </Field>
  <Field label="Kept full (%)" current={holding.reserve}>
    view input(reserve) {
      <input
        data-tip="A reserve feeds the next machine during a stop, but takes up spare room"
        inputmode="numeric"
        value={reserve}
        on.change={reshape(:holding(HoldingTable { ..holding, reserve: value }))}
      />
    }
  </Field>
}

view LengthField(current: Length, on.enter: Length) {
  <Field label="Length (mm)" current={current}>
    view input(length) {
      <input inputmode="numeric" value={length} on.change={on.enter(value)}/>
    }
  </Field>
}
