// The fields for a piece's sizes. Each field's type turns down a value that's out of range.
import ../rules/piece {
  Belt, Bend, HoldingTable, LaneWidth, Length, Machine, Name, Percent, Piece, Radius, RatedSpeed,
  TableWidth, TopSpeed,
}
import ../state/selection { reshape }
import ./field { Field, limits_of }

pub view PieceFields(piece: Piece) {
  match piece.shape {
    :machine(machine) => <MachineFields machine={machine}/>
    :belt(belt) => <BeltFields belt={belt}/>
    :bend(bend) => <BendFields bend={bend}/>
    :holding(holding) => <TableFields holding={holding}/>
  }
  <Field label="Lane (mm)" limits={limits_of<LaneWidth>()} current="{piece.lane_width}">
    <input
      data-tip="The clear width between the guide rails"
      inputmode="numeric"
      value={piece.lane_width}
      on.change={selection.set_lane_width(value)}
    />
  </Field>
  if not piece.is_machine() {
    <label class="on-site">
      "On site"
      <input
        data-tip="A piece that's on site isn't ordered"
        type="checkbox"
        checked={piece.is_on_site}
        on.change={selection.set_on_site(checked)}
      />
    </label>
  }
}

view MachineFields(machine: Machine) {
  <Field class="roomy" label="Name" limits={limits_of<Name>()} current={machine.name}>
    <input value={machine.name} on.change={reshape(:machine(Machine { ..machine, name: value }))}/>
  </Field>
  <Field label="Length (mm)" limits={limits_of<Length>()} current="{machine.length}">
    <input
      inputmode="numeric"
      value={machine.length}
      on.change={reshape(:machine(Machine { ..machine, length: value }))}
    />
  </Field>
  <Field label="Top speed (%)" limits={limits_of<TopSpeed>()} current="{machine.top_speed}">
    <input
      data-tip="How fast it can run to catch up, as a share of a size's rate"
      inputmode="numeric"
      value={machine.top_speed}
      on.change={reshape(:machine(Machine { ..machine, top_speed: value }))}
    />
  </Field>
  <Field
    class="rated"
    label="Rated speed (bottles/min)"
    limits={limits_of<RatedSpeed>()}
    current={machine.rated_speed.map(it => "{it}") else ""}
  >
    <input
      data-tip="The most that its nameplate allows, for every size. Leave it empty for none"
      inputmode="numeric"
      value={machine.rated_speed}
      on.change={reshape(:machine(Machine { ..machine, rated_speed: value }))}
    />
  </Field>
}

view BeltFields(belt: Belt) {
  <button on.click={reshape(:holding(HoldingTable { length: belt.length, width: 1000 }))}>
    "Swap for a table"
  </button>
  <Field label="Length (mm)" limits={limits_of<Length>()} current="{belt.length}">
    <input
      inputmode="numeric"
      value={belt.length}
      on.change={reshape(:belt(Belt { length: value }))}
    />
  </Field>
}

view BendFields(bend: Bend) {
  <button on.click={reshape(:bend(Bend { ..bend, side: bend.side.opposite() }))}>
    "Bend {bend.side.opposite().name} instead"
  </button>
  <Field label="Radius (mm)" limits={limits_of<Radius>()} current="{bend.radius}">
    <input
      inputmode="numeric"
      value={bend.radius}
      on.change={reshape(:bend(Bend { ..bend, radius: value }))}
    />
  </Field>
}

view TableFields(holding: HoldingTable) {
  <button on.click={reshape(:belt(Belt { length: holding.length }))}>"Swap for a belt"</button>
  <Field label="Length (mm)" limits={limits_of<Length>()} current="{holding.length}">
    <input
      inputmode="numeric"
      value={holding.length}
      on.change={reshape(:holding(HoldingTable { ..holding, length: value }))}
    />
  </Field>
  <Field label="Width (mm)" limits={limits_of<TableWidth>()} current="{holding.width}">
    <input
      inputmode="numeric"
      value={holding.width}
      on.change={reshape(:holding(HoldingTable { ..holding, width: value }))}
    />
  </Field>
  <Field label="Kept full (%)" limits={limits_of<Percent>()} current="{holding.reserve}">
    <input
      data-tip="A reserve feeds the next machine during a stop, but takes up spare room"
      inputmode="numeric"
      value={holding.reserve}
      on.change={reshape(:holding(HoldingTable { ..holding, reserve: value }))}
    />
  </Field>
}
