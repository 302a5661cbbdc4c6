// Which agency an entry of a history came from.
import ../../src/history { Happening, Sender }

// This is none for the employer's own entries.
pub fn sender_of(what: Happening) -> Sender? {
  match what {
    :introduction(sender, _, _)
      | :overturned_introduction(sender, _, _)
      | :refused_submission(sender) => sender
    else => none
  }
}
