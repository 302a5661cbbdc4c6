// When two email addresses are the same candidate's.

// Addresses that reach one mailbox have one key, so a new spelling can't get round an introduction.
pub fn key(address: Str) -> Text {
  lower = address.lower_ascii()
  (local_part, domain) = lower.cut_last('@')
  (mailbox, _) = local_part.cut('+')
  match domain else "" {
    "gmail.com" | "googlemail.com" => "{mailbox.replace(".", "")}@gmail.com"
    other => "{mailbox}@{other}"
  }
}

expect key("Jane.Doe+jobs@Example.org") == "jane.doe@example.org"
expect key("j.a.n.e+a+b@googlemail.com") == "jane@gmail.com"
