// The count for every route and every size of bottle, laid out so that it can be checked by hand.
import fields
import extra/data_table { column }
import ../rules/bottle { Bottle }
import ../rules/room { capacity }
import ../rules/route { Route }
import ../rules/wording { belts_need, duration, meters, too_wide_for }
import ../state/document
import ../state/line
import ./results { Results }

// A flagged route has no figures.
data RoomRow {
  id: Text,
  route: Text,
  bottle: Text,
  lane: Int,
  flag: Text = "",
  holds: Int? = none,
  traveling: Int? = none,
  reserve: Int? = none,
  spare: Int? = none,
  backs_up: Int? = none,
  runs_dry: Int? = none,
  reserve_lasts: Int? = none,
}

RoomRow is fields.Fields

pub view RoomTable() {
  live rows =
    document.plan.bottles.flat_map(bottle => line.routes.map(route => row_for(route, bottle)))
  live columns = [
    column("route", "Route"),
    column("bottle", "Bottle", cell_class: "wrap"),
    column("lane", "Lane"),
    column("holds", "Holds"),
    column("traveling", "Traveling"),
    column("reserve", "Reserve"),
    column("spare", "Spare"),
    column("backs_up", "Backs up in"),
    column("runs_dry", "Runs dry in"),
    column("reserve_lasts", "Reserve lasts"),
  ]
  live table = data_table.table(@rows, row => row.id, @columns)

  <p class="lead">
    "Spare room is what a route holds, less the bottles that are traveling or kept in reserve. A route backs up when the machine after it stops, and runs dry when the one before it stops for longer than the reserve lasts."
  </p>
  <Results
    table={@table}
    label="Room between machines"
    empty="No machine is joined to another yet."
  >
    view cell(row, field) {
      match field {
        "bottle" => {
          <span class.chosen={row.bottle == line.bottle.name}>"{row.bottle} "</span>
          if row.flag != "" { <span class="badge danger">{row.flag}</span> }
        }
        "lane" => "{meters(row.lane)}"
        "spare" => <b>{@table.cell_text(row, field)}</b>
        "backs_up" => "{row.backs_up.map(duration) else ""}"
        "runs_dry" => "{row.runs_dry.map(duration) else ""}"
        "reserve_lasts" => "{row.reserve_lasts.map(duration) else ""}"
        else => "{@table.cell_text(row, field)}"
      }
    }
  </Results>
}

fn row_for(route: Route, bottle: Bottle) -> RoomRow {
  row = RoomRow {
    id: "{route.from.id} {bottle.name}",
    route: "{route.from.name()} → {route.to.name()}",
    bottle: bottle.name,
    lane: route.lane_length(),
  }

  match capacity(route, bottle) {
    :counted(room) => RoomRow {
      ..row,
      holds: room.holds,
      traveling: room.traveling,
      reserve: room.reserve,
      spare: room.spare,
      backs_up: bottle.seconds_for(room.spare),
      runs_dry: bottle.seconds_for(room.supply),
      reserve_lasts: bottle.seconds_for(room.reserve),
    }
    :too_wide(pieces) => RoomRow {
      ..row,
      flag: too_wide_for(pieces.map(it => it.name()).join(", ")),
    }
    :belts_too_slow => RoomRow { ..row, flag: belts_need(bottle) }
  }
}
