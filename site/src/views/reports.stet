// The tables under the floor.
import widgets/tabs
import ./room_table { RoomTable }

table Report | label: Str {
  room       | "Spare room"
}

pub view Reports() {
  var shown = Report.room

  <section class="reports" aria-label="Tables">
    <tabs.Tabs
      id="reports"
      aria-label="Choose a table"
      items={Report.all}
      selected={@shown}
      on.select={@shown = value}
    >
      view label(report) { {report.label} }
    </tabs.Tabs>
    <tabs.Panel id="reports">
      match @shown {
        :room => <RoomTable/>
      }
    </tabs.Panel>
  </section>
}
