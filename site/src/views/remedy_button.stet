// The offer of a holding table that would keep a neighbor running.
import browser
import icons { Icon }
import ../rules/offer { Offer, Setback, offer_for, setbacks_from }
import ../rules/remedy { Remedy }
import ../rules/spread { Direction }
import ../rules/stoppage { Stoppage }
import ../rules/wording { duration, meters }
import ../state/document
import ../state/line
import ../state/offers
import ./clicks { is_from_key, is_repeat }

// `verdict_id` is the element round it, which is brought into view if the offer changes at a press.
pub view RemedyButton(stoppage: Stoppage, direction: Direction, verdict_id: Str) {
  nearest = stoppage.spread(direction).arrivals.first() else return

  if offer_for(stoppage, direction, line.floor, document.plan.shift_minutes) is some(offer) {
    <OfferButton offer={offer} direction={direction} verdict_id={verdict_id}/>
    if offer.gain is some(gain) { <p class="gain">{promise(gain, stoppage.bottle.name)}</p> }
    for index, setback in setbacks_from(offer.remedy, nearest.route, document.plan.bottles)
        key index {
      <p class="muted">{warn_of(setback)}</p>
    }
  } else {
    <p class="muted">"No table that fits in place of one straight piece would cover it."</p>
    <p class="muted">
      "Each was tried at that piece's length, giving up no spare room or reserve. A longer one may do."
    </p>
  }
}

// A field keeps the focus until the click. Otherwise what's being typed would take effect as the
// mouse went down, and could change the button or move it from under the pointer.
view OfferButton(offer: Offer, direction: Direction, verdict_id: Str) {
  var pressed: Offer? = none

  // The second half of a double click would take an offer unseen.
  fn click(event: PointerEvent) {
    if is_repeat(event) { return }
    press(if is_from_key(event) { offer } else { @pressed else offer }, direction, verdict_id)
  }

  <button
    id={button_id(direction)}
    class="small remedy"
    on.pointerdown={@pressed = offer}
    on.mousedown={event.prevent_default()}
    on.click={click(event)}
  >
    <Icon name={icons.wrench}/>{describe(offer.remedy)}
  </button>
}

fn button_id(direction: Direction) -> HtmlName { "offer-{direction.name}" }

// Moving the focus makes an entry take effect. That may take the button away, so this action isn't
// the button's own.
action press(shown: Offer, direction: Direction, verdict_id: Text) {
  skip if running

  browser.document.get_element_by_id(button_id(direction))?.focus(prevent_scroll: true)
  is_taken = await offers.accept(shown, direction)
  if not is_taken {
    browser.document.get_element_by_id(verdict_id)?.scroll_into_view(block: :nearest)
  }
}

fn describe(remedy: Remedy) -> Text {
  (name, holding) = (remedy.original.name(), remedy.holding)
  kept = if holding.reserve > 0 { ", {holding.reserve}% full" } else { "" }
  if remedy.original.shape is :holding(_) {
    return "Make {name} {meters(holding.width)} wide{kept}"
  }

  "Swap {name} for a table {meters(holding.width)} wide{kept}"
}

fn promise(gain: Int, size: Str) -> Text {
  if gain == 0 { return "With it, a shift gains no bottles of {size}." }
  "With it, a shift makes {gain} more {if gain == 1 { "bottle" } else { "bottles" }} of {size}."
}

fn warn_of(setback: Setback) -> Text {
  what = if setback.direction == :upstream { "spare room" } else { "reserve" }
  (before, after) = (duration(setback.before), duration(setback.after))
  "With {setback.bottle.name}, that would cut the {what} from {before} to {after}."
}
