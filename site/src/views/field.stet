// A field shows the limits of what it takes, and gives them again when it refuses an entry.
//
// It's an input's type that turns an entry down, and Stet can't tie an input to a generic type. So
// the caller writes the input.
import browser
import fields
import format
import widgets/toasts

// A field outside a form, whose entry takes effect as it's left. Its limits come from the type of
// `current`, which it hands on to `input`.
pub view Field<T: fields.Fields + Equal + Owned + Copy>(
  label: Str,
  current: T,
  input: view(T),
  ...div,
) {
  live limits = limits_of<T>()
  live keeper = refusal_keeper(current)

  fn hear_entry(handle: EventHandle) {
    entered = input_of(handle) else return
    @keeper.release()
    if entered.validity.valid { return }

    // Outside a form, Stet takes back a blank entry without showing its message.
    if entered.value.is_blank() {
      toasts.show("{label}: Use {@limits}.", kind: :warning)
    } else {
      @keeper.keep()
      refuse(entered, @limits)
    }
  }

  <div class="field" on.change={hear_entry(event.handle)} ...>
    <label key={@keeper.input_key}>{label} input(current)</label>
    <small>{@limits}</small>
  </div>
}

// A field of a form, which holds its entry until Save. `children` is its input.
pub view FormField(label: Str, limits: Str, children: view()) {
  fn hear_entry(handle: EventHandle) {
    entered = input_of(handle) else return
    if not entered.validity.valid { refuse(entered, limits) }
  }

  <div class="field" on.change={hear_entry(event.handle)}>
    <label>{label} children()</label>
    <small>{limits}</small>
  </div>
}

pub fn limits_of<T: fields.Fields>() -> Text { limits_in(fields.shape<T>()) }

// A type's own message, such as "Use 100 to 30000 mm.", has its limits.
fn limits_in(shape: format.Shape) -> Text {
  if shape is :optional(inner) { return limits_in(inner.value) }
  :checked(_, some(rule)) = shape else panic("a field's type has a message")
  rule.message.strip_prefix("Use ")?.strip_suffix(".") else panic("it's worded like the others")
}

// Stet takes its notice away if the input gets a new value, as it may from the very press that left
// it. A notice outlasts an input that's removed, though. So while a refusal is kept, a new value
// changes `input_key`, and goes in a new input.
helper refusal_keeper<T: Equal + Owned + Copy>(current: T) {
  var inputs_replaced = 0
  var value_at_refusal: T? = none

  pub live input_key = if @value_at_refusal is some(earlier) and earlier != current {
    @inputs_replaced + 1
  } else {
    @inputs_replaced
  }

  pub fn keep() { @value_at_refusal = some(current) }

  // The input that's there now stays, and takes any new value itself.
  pub fn release() { (@inputs_replaced, @value_at_refusal) = (@input_key, none) }
}

fn input_of(handle: EventHandle) -> HTMLInputElement? {
  browser.event_of(handle)?.target?.as<HTMLInputElement>()
}

// Leaving a piece's field can take it away, limits and all, so a refusal has to give them too.
fn refuse(input: HTMLInputElement, limits: Str) {
  input.set_custom_validity("{input.validation_message} Use {limits}.")
  leave_again(input)
}

// Stet gives its notice as an invalid field is left. But if a handler moves the focus, the entry is
// only judged afterward, so the field has to be left once more. If a person moves it, nothing has
// the focus yet, and the notice is still to come.
fn leave_again(input: HTMLInputElement) {
  focused = browser.document.query_selector(":focus") else return
  if input.matches(":focus") { return }
  input.focus(prevent_scroll: true)
  focused.focus(prevent_scroll: true)
}
