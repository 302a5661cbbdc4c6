// The form for an entry that may overturn an introduction.
import calls { CallError }
import ./forms { DialogButtons }

// The server's warning, while it's showing. Sending its text with the entry accepts it.
pub type Warning { pub readonly text: Text? }

pub fn Warning.new() -> Warning { Warning { text: none } }

// Shows the server's refusal if it's a warning, and otherwise fails with it.
pub fn Warning.show_or_fail(edit self, error: CallError) {
  if error.kind is :invalid { @text = none }  // The last one no longer applies.
  if error.code != "would_overturn" { fail error }
  @text = error.message
}

// A warning is about what was sent, so changing any field takes it away.
pub view OverturningForm(
  edit warning: Warning,
  submit: Str,
  submit_anyway: Str,
  is_ready: Bool = true,
  children: view(),
  on.cancel,
  ...form,
) {
  <form on.input={@warning = Warning()} ...>
    children()
    if @warning.text is some(text) {
      <p class="alert warning" role="alert">"{text} The agency will see that it was overturned."</p>
    }
    <DialogButtons
      submit={if @warning.text is none { submit } else { submit_anyway }}
      is_ready={is_ready}
      on.cancel={on.cancel()}
    />
  </form>
}
