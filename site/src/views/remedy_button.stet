// The offer of a holding table that would keep a neighbor running.
import browser
import icons { Icon }
import widgets/toasts
import ../rules/offer { Offer, Setback, offer_for, setbacks_from }
import ../rules/remedy { Remedy }
import ../rules/spread { Direction }
import ../rules/stoppage { Stoppage }
import ../rules/wording { duration, meters }
import ../state/document
import ../state/dragging
import ../state/line
import ../state/selection
import ../state/trial

pub view RemedyButton(stoppage: Stoppage, direction: Direction) {
  nearest = stoppage.spread(direction).arrivals.first() else return

  if offer_for(stoppage, direction, line.floor, document.plan.shift_minutes) is some(offer) {
    <OfferButton offer={offer} direction={direction}/>
    if offer.gain is some(gain) { <p class="gain">{promise(gain, stoppage.bottle.name)}</p> }
    for index, setback in setbacks_from(offer.remedy, nearest.route, document.plan.bottles)
        key index {
      <p class="muted">{warn_of(setback)}</p>
    }
  } else {
    <p class="muted">"No table that fits in place of one straight piece would cover it."</p>
    <p class="muted">
      "Each was tried at that piece's length, giving up no spare room or reserve. A longer one may do."
    </p>
  }
}

// A field keeps the focus until the click. Otherwise what's being typed would take effect as the
// mouse went down, and could change the button or move it from under the pointer.
view OfferButton(offer: Offer, direction: Direction) {
  var pressed: Offer? = none

  // A key's click has no count. The second half of a double click would take an offer unseen.
  fn click(event: PointerEvent) {
    if event.click_count > 1 { return }
    accept(if event.click_count == 0 { offer } else { @pressed else offer }, direction)
  }

  <button
    class="small remedy"
    on.pointerdown={@pressed = offer}
    on.mousedown={event.prevent_default()}
    on.click={click(event)}
  >
    <Icon name={icons.wrench}/>{describe(offer.remedy)}
  </button>
}

action accept(shown: Offer, direction: Direction) {
  skip if running

  // Moving the focus makes an entry take effect. A drag's preview isn't part of the plan.
  browser.document.element(".{direction.name} .remedy").focus(prevent_scroll: true)
  dragging.cancel()
  await next_draw()

  if trial.stoppage is some(stoppage)
      and shown.renewed(stoppage, direction, line.floor, document.plan.shift_minutes)
        is some(remedy) {
    document.rearrange(floor => remedy.put_on(floor))
    selection.select(remedy.original.id)
  } else {
    toasts.show("The offer has changed, so no table was put in.", kind: :warning)
    browser.document.query_selector(".verdict.{direction.name}")?.scroll_into_view(block: :nearest)
  }
}

fn describe(remedy: Remedy) -> Text {
  (name, holding) = (remedy.original.name(), remedy.holding)
  kept = if holding.reserve > 0 { ", {holding.reserve}% full" } else { "" }
  if remedy.original.shape is :holding(_) {
    return "Make {name} {meters(holding.width)} wide{kept}"
  }

  "Swap {name} for a table {meters(holding.width)} wide{kept}"
}

fn promise(gain: Int, size: Str) -> Text {
  if gain == 0 { return "With it, a shift gains no bottles of {size}." }
  "With it, a shift makes {gain} more {if gain == 1 { "bottle" } else { "bottles" }} of {size}."
}

fn warn_of(setback: Setback) -> Text {
  what = if setback.direction == :upstream { "spare room" } else { "reserve" }
  (before, after) = (duration(setback.before), duration(setback.after))
  "With {setback.bottle.name}, that would cut the {what} from {before} to {after}."
}
