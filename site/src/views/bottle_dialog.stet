// The form for a size of bottle.
import widgets/dialog
import ../rules/bottle { BeltSpeed, Bottle, BottleSize, Rate }
import ../rules/piece { Name }
import ../rules/plan { BottleRefusal, max_bottles }
import ../rules/wording { out_of_date }
import ../state/document
import ../state/line
import ./field { FormField, limits_of }

// `original` is none for a new size.
pub view BottleDialog(original: Bottle?, on.close) {
  var name: Name? = original?.name
  var width: BottleSize? = original?.width
  var length: BottleSize? = original?.length
  var per_minute: Rate? = original?.per_minute
  var belt_speed: BeltSpeed? = original?.belt_speed
  var problem: Text? = none

  fn entered() -> Bottle? {
    Bottle {
      name: try Name.of((try @name).trim()),
      width: try @width,
      length: try @length,
      per_minute: try @per_minute,
      belt_speed: try @belt_speed,
    }
  }

  fn save() {
    bottle = entered() else return
    changed = document.plan.with_bottle(bottle, replacing: original) catch refusal {
      @problem = explain(refusal)
      return
    }

    document.commit(changed)
    line.choose_bottle(bottle.name)
    on.close()
  }

  <dialog.Dialog aria-label="Size of bottle" on.close={on.close()}>
    <form on.submit={save()}>
      <h2>
        if original is none { "Add a bottle size" } else { "Change this size" }
      </h2>
      <FormField label="Name of the size" limits={limits_of<Name>()}>
        <input required value={edit @name}/>
      </FormField>
      <div class="pair">
        <FormField label="Across the lane (mm)" limits={limits_of<BottleSize>()}>
          <input required inputmode="numeric" value={edit @width}/>
        </FormField>
        <FormField label="Along the lane (mm)" limits={limits_of<BottleSize>()}>
          <input required inputmode="numeric" value={edit @length}/>
        </FormField>
        <FormField label="Bottles a minute" limits={limits_of<Rate>()}>
          <input required inputmode="numeric" value={edit @per_minute}/>
        </FormField>
        <FormField label="Belt speed (m/min)" limits={limits_of<BeltSpeed>()}>
          <input required inputmode="numeric" value={edit @belt_speed}/>
        </FormField>
      </div>
      if @problem is some(problem) { <p class="alert danger" role="alert">{problem}</p> }
      <footer>
        <button type="button" on.click={on.close()}>"Cancel"</button>
        <button class="primary">"Save"</button>
      </footer>
    </form>
  </dialog.Dialog>
}

fn explain(refusal: BottleRefusal) -> Text {
  match refusal {
    :out_of_date => out_of_date("size")
    :name_taken => "Another size already has this name."
    :too_many => "A plan can have up to {max_bottles} sizes."
  }
}
