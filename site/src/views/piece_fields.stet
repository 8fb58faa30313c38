// The fields for a piece's sizes. Each field's type turns down a value that's out of range.
import ../rules/piece { Belt, Bend, HoldingTable, Machine, Piece }
import ../state/selection { reshape }

pub view PieceFields(piece: Piece) {
  match piece.shape {
    :machine(machine) => <MachineFields machine={machine}/>
    :belt(belt) => <BeltFields belt={belt}/>
    :bend(bend) => <BendFields bend={bend}/>
    :holding(holding) => <TableFields holding={holding}/>
  }
  <label>
    "Lane (mm)"
    <input
      data-tip="The clear width between the guide rails"
      inputmode="numeric"
      value={piece.lane_width}
      on.change={selection.set_lane_width(value)}
    />
  </label>
  if not piece.is_machine() {
    <label class="on-site">
      "On site"
      <input
        data-tip="A piece that's on site isn't ordered"
        type="checkbox"
        checked={piece.is_on_site}
        on.change={selection.set_on_site(checked)}
      />
    </label>
  }
}

view MachineFields(machine: Machine) {
  <label class="roomy">
    "Name"
    <input value={machine.name} on.change={reshape(:machine(Machine { ..machine, name: value }))}/>
  </label>
  <label>
    "Length (mm)"
    <input
      inputmode="numeric"
      value={machine.length}
      on.change={reshape(:machine(Machine { ..machine, length: value }))}
    />
  </label>
}

view BeltFields(belt: Belt) {
  <button on.click={reshape(:holding(HoldingTable { length: belt.length, width: 1000 }))}>
    "Swap for a table"
  </button>
  <label>
    "Length (mm)"
    <input
      inputmode="numeric"
      value={belt.length}
      on.change={reshape(:belt(Belt { length: value }))}
    />
  </label>
}

view BendFields(bend: Bend) {
  <button on.click={reshape(:bend(Bend { ..bend, side: bend.side.opposite() }))}>
    "Bend {bend.side.opposite().name} instead"
  </button>
  <label>
    "Radius (mm)"
    <input
      inputmode="numeric"
      value={bend.radius}
      on.change={reshape(:bend(Bend { ..bend, radius: value }))}
    />
  </label>
}

view TableFields(holding: HoldingTable) {
  <button on.click={reshape(:belt(Belt { length: holding.length }))}>"Swap for a belt"</button>
  <label>
    "Length (mm)"
    <input
      inputmode="numeric"
      value={holding.length}
      on.change={reshape(:holding(HoldingTable { ..holding, length: value }))}
    />
  </label>
  <label>
    "Width (mm)"
    <input
      inputmode="numeric"
      value={holding.width}
      on.change={reshape(:holding(HoldingTable { ..holding, width: value }))}
    />
  </label>
  <label>
    "Kept full (%)"
    <input
      data-tip="A reserve feeds the next machine during a stop, but takes up spare room"
      inputmode="numeric"
      value={holding.reserve}
      on.change={reshape(:holding(HoldingTable { ..holding, reserve: value }))}
    />
  </label>
}
