// A field, with the limits of what it takes.
import browser
import fields
import widgets/toasts

// A type's own message, such as "Use 100 to 30000 mm.", has its limits.
pub fn limits_of<T: fields.Fields>() -> Text {
  :checked(_, some(rule)) = fields.shape<T>() else panic("a field's type has a message")
  rule.message.strip_prefix("Use ")?.strip_suffix(".") else panic("it's worded like the others")
}

// `children` is the input, whose type is what turns an entry down. Outside a form, give its value
// as `current` too.
pub view Field(label: Str, limits: Str, current: Str = "", children: view(), ...div) {
  var inputs_replaced = 0
  var value_at_refusal: Text? = none

  // Stet takes its notice away if the input gets a new value, as it may from the very press that
  // left it. So after a refusal, and until the next entry, a new value goes in a new input.
  live input_key = if @value_at_refusal is some(earlier) and earlier != current {
    @inputs_replaced + 1
  } else {
    @inputs_replaced
  }

  // Leaving a piece's field can take it away, limits and all, so a refusal has to give them too.
  fn explain_refusal(handle: EventHandle) {
    input = browser.event_of(handle)?.target?.as<HTMLInputElement>() else return
    (@inputs_replaced, @value_at_refusal) = (@input_key, none)
    if input.validity.valid { return }

    // Outside a form, Stet takes back a blank entry without showing its message.
    if input.form is none and input.value.is_blank() {
      toasts.show("{label}: Use {limits}.", kind: :warning)
    } else {
      input.set_custom_validity("{input.validation_message} Use {limits}.")
      @value_at_refusal = current
      leave_again(input)
    }
  }

  <div class="field" on.change={explain_refusal(event.handle)} ...>
    <label key={@input_key}>{label} children()</label>
    <small>{limits}</small>
  </div>
}

// Stet gives its notice as an invalid field is left. But if a handler moves the focus, the entry is
// only judged afterward, so the field has to be left once more. If a person moves it, nothing has
// the focus yet, and the notice is still to come.
fn leave_again(input: HTMLInputElement) {
  focused = browser.document.query_selector(":focus") else return
  if input.matches(":focus") { return }
  input.focus(prevent_scroll: true)
  focused.focus(prevent_scroll: true)
}
