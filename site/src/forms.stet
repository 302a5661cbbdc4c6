// What the forms share.
import time { Date }

// An input and its label. If what's typed is refused, Stet puts the reason after the label, inside
// the div.
pub view Field(label: Str, hint: Str = "", ...input) {
  <div class="field">
    <label>{label} <input .../></label>
    if not hint.is_empty() { <small class="muted">{hint}</small> }
  </div>
}

// The day that something happened, which is the day that the form opened unless the person says
// otherwise. It doesn't move on at midnight, since they may have read it by then.
pub view DayField(label: Str, today: Date) {
  var suggested = today

  <Field label={label} name="day" type="date" value="{@suggested}" required/>
}

// The buttons at the end of a form in a dialog.
pub view DialogButtons(submit: Str, is_ready: Bool = true, on.cancel) {
  <footer>
    <button type="button" on.click={on.cancel()}>"Cancel"</button>
    <button class="primary" disabled={not is_ready}>{submit}</button>
  </footer>
}
