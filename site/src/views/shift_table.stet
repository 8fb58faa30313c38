// What a shift loses and makes, for every line and every size of bottle.
import fields
import extra/data_table { column }
import ../rules/bottle { Bottle }
import ../rules/lines { Line }
import ../rules/plan { Plan, ShiftMinutes }
import ../rules/shift { forecast }
import ../rules/wording { duration, percentage, reason }
import ../state/document
import ../state/line
import ./field { Field }
import ./results { Results }

// A row has either its figures, or the reason that it has none.
data ShiftRow {
  id: Text,
  ends: Text,
  bottle: Text,
  reason: Text = "",
  between_stops: Int? = none,
  lost: Int? = none,
  made: Int? = none,
  per_thousand: Int? = none,
}

ShiftRow is fields.Fields

pub view ShiftTable() {
  live minutes = document.plan.shift_minutes
  live rows =
    line.lines.flat_map(it => document.plan.bottles.map(bottle => row_for(it, bottle, @minutes)))
  live columns = [
    column("ends", "Line"),
    column("bottle", "Bottle", cell_class: "wrap"),
    column("between_stops", "Between stops"),
    column("lost", "Time lost"),
    column("made", "Bottles made"),
    column("per_thousand", "Share"),
  ]
  live table = data_table.table(@rows, row => row.id, @columns)

  <div class="lead">
    <p>
      "A line loses the part of each typical stop that its machines can't make up before the next one. The share is of a shift without stops. Stops are taken as evenly spread and never overlapping, so bunched stops may cost more."
    </p>
    <Field label="Shift length (minutes)" current={@minutes}>
      view input(length) {
        <input
          inputmode="numeric"
          value={length}
          on.change={document.commit(Plan { ..document.plan, shift_minutes: value })}
        />
      }
    </Field>
  </div>
  <Results table={@table} label="What a shift makes" empty="No machine is joined to another yet.">
    view cell(row, field) {
      match field {
        "bottle" => {
          <span class.chosen={row.bottle == line.bottle.name}>"{row.bottle} "</span>
          if row.reason != "" { <span class="badge danger">{row.reason}</span> }
        }
        "between_stops" => "{row.between_stops.map(duration) else ""}"
        "lost" => "{row.lost.map(duration) else ""}"
        "made" => if row.made is some(made) { <b>"{made}"</b> }
        "per_thousand" => "{row.per_thousand.map(percentage) else ""}"
        else => "{@table.cell_text(row, field)}"
      }
    }
  </Results>
}

fn row_for(joined: Line, bottle: Bottle, minutes: ShiftMinutes) -> ShiftRow {
  (first, last) = joined.ends()
  row = ShiftRow {
    id: "{first.id} {bottle.name}",
    ends: "{first.name()} → {last.name()}",
    bottle: bottle.name,
  }

  match forecast(joined, bottle, minutes) {
    :no_figures(why) => ShiftRow { ..row, reason: reason(why) }
    :figured(shift) => {
      output = shift.output()
      ShiftRow {
        ..row,
        between_stops: shift.between_stops,
        lost: output.lost,
        made: output.bottles,
        per_thousand: output.per_thousand,
      }
    }
  }
}
