test "addresses match exactly when their mailboxes do, whatever their tags" (mine: u8, theirs: u8) {
  (start, tag) = (each("", "j.", "+", "++", "-"), each("", "+", "+jobs", "+a+b"))
  domain = each("example.org", "gmail.com")
  key = mailbox_key("{start}{mine}{tag}@{domain}")
  expect key == mailbox_key("{start}{mine}@{domain}")
  expect key != mailbox_key("{start}{mine}{tag}@example.net")
  expect (key == mailbox_key("{start}{theirs}{tag}@{domain}")) == (mine == theirs)
}
