// Taking a suggested table.
import widgets/toasts
import ../rules/offer { Offer }
import ../rules/spread { Direction }
import ./document
import ./dragging
import ./line
import ./selection
import ./trial

// Puts the table in, and selects it. Returns false, and says so, if the offer has changed since it
// was shown.
pub fn accept(shown: Offer, direction: Direction) -> Bool {
  // A drag's preview isn't part of the plan. An entry that has just been left is, by the next draw.
  dragging.cancel()
  await next_draw()

  if trial.stoppage is some(stoppage)
      and shown.renewed(stoppage, direction, line.floor, document.plan.shift_minutes)
        is some(remedy) {
    document.rearrange(floor => remedy.put_on(floor))
    selection.select(remedy.original.id)
    return true
  }

  toasts.show("The offer has changed, so no table was put in.", kind: :warning)
  false
}
