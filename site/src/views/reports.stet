// The tables under the floor.
import widgets/tabs
import ./bottles_table { BottlesTable }
import ./order_table { OrderTable }
import ./room_table { RoomTable }
import ./shift_table { ShiftTable }
import ./stops_table { StopsTable }

table Report | label: Str {
  stops      | "Typical stops"
  shift      | "Shift"
  room       | "Spare room"
  bottles    | "Bottle sizes"
  order      | "Pieces to order"
}

pub view Reports() {
  var shown = Report.stops

  <section class="reports" aria-label="Tables">
    <tabs.Tabs
      id="reports"
      aria-label="Choose a table"
      items={Report.all}
      selected={@shown}
      on.select={@shown = value}
    >
      view label(report) { {report.label} }
    </tabs.Tabs>
    <tabs.Panel id="reports">
      match @shown {
        :stops => <StopsTable/>
        :shift => <ShiftTable/>
        :room => <RoomTable/>
        :bottles => <BottlesTable/>
        :order => <OrderTable/>
      }
    </tabs.Panel>
  </section>
}
