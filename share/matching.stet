// Telling when two addresses, or two names, are the same.
import text_search

// Addresses that reach one mailbox have one key, so a new spelling can't get round an introduction.
pub fn mailbox_key(address: Str) -> Text {
  lower = address.lower_ascii()
  (local_part, domain) = lower.cut_last('@')
  mailbox = without_tag(local_part)
  match domain else "" {
    "gmail.com" | "googlemail.com" => "{mailbox.replace(".", "")}@gmail.com"
    other => "{mailbox}@{other}"
  }
}

pub fn is_among(address: Str, others: [Text]) -> Bool {
  others.any(other => mailbox_key(other) == mailbox_key(address))
}

const plus = ascii_set("+")

// A tag follows a name, so a plus at the start doesn't begin one.
fn without_tag(local_part: Str) -> Str {
  name_start = local_part.bytes.skip(0, plus)
  (name, _) = local_part[name_start..].cut('+')
  local_part[..name_start + name.size]
}

expect mailbox_key("Jane.Doe+jobs@Example.org") == "jane.doe@example.org"
expect mailbox_key("j.a.n.e+a+b@googlemail.com") == "jane@gmail.com"

// This ignores capitals, accents and the order of the words. It's only used for a warning.
pub fn name_key(name: Str) -> Text {
  folded = text_search.fold(name).replace(",", " ")
  folded.words().list().sorted().join(" ")
}

expect name_key("DOE,  Zoë") == name_key("Zoe Doe")
