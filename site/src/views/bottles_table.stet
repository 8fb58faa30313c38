// The sizes of bottle that the line fills.
import icons { Icon }
import extra/data_table { column }
import ../rules/bottle { Bottle }
import ../rules/plan { max_bottles }
import ../rules/room { capacity }
import ../rules/wording { belts_need, too_wide_for }
import ../state/document
import ../state/line
import ./bottle_dialog { BottleDialog }
import ./results { Results }

type Form = closed | open(original: Bottle?)

pub view BottlesTable() {
  var form = Form.closed

  live columns = [
    column("name", "Size"),
    column("width", "Across"),
    column("length", "Along"),
    column("per_minute", "Rate"),
    column("belt_speed", "Belts"),
    column("fit", "Fit", has_data: false),
    data_table.actions_column("Actions", width: 84),
  ]
  live table = data_table.table(document.plan.bottles, bottle => bottle.name, @columns)

  <div class="lead">
    <p>
      "Each size has its own rate and belt speed. Faster belts leave wider gaps between bottles, and so more spare room."
    </p>
    <button disabled={document.plan.bottles.size >= max_bottles} on.click={@form = :open(none)}>
      <Icon name={icons.plus}/>"Add a size"
    </button>
  </div>
  <Results table={@table} label="Sizes of bottle">
    view cell(bottle, field) {
      match field {
        "width" => "{bottle.width} mm"
        "length" => "{bottle.length} mm"
        "per_minute" => "{bottle.per_minute} a minute"
        "belt_speed" => "{bottle.belt_speed} m/min"
        "fit" => <Fit bottle={bottle}/>
        "actions" => <Actions bottle={bottle} on.edit={@form = :open(bottle)}/>
        else => "{bottle.name}"
      }
    }
  </Results>
  if @form is :open(original) {
    <BottleDialog original={original} key={original?.name} on.close={@form = :closed}/>
  }
}

view Fit(bottle: Bottle) {
  narrow = line.routes.count(route => capacity(route, bottle) is :too_wide(_))

  if narrow > 0 {
    <span class="badge danger">{too_wide_for(narrow.with_noun("route", "routes"))}</span>
  } else if bottle.belt_speed < bottle.slowest_belt_speed() {
    <span class="badge danger">{belts_need(bottle)}</span>
  } else if not line.routes.is_empty() {
    <span class="badge success">"Fits every route"</span>
  }
}

view Actions(bottle: Bottle, on.edit) {
  <div class="tools">
    <button
      class="ghost icon"
      aria-label="Change {bottle.name}"
      data-tip="Change"
      on.click={on.edit()}
    >
      <Icon name={icons.pencil}/>
    </button>
    <button
      class="ghost icon"
      aria-label="Remove {bottle.name}"
      data-tip="Remove"
      disabled={document.plan.bottles.size == 1}
      on.click={document.commit(document.plan.without_bottle(bottle.name) else return)}
    >
      <Icon name={icons.trash_2}/>
    </button>
  </div>
}
