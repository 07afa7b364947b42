test "whatever an account's address is, it's shown with no capitals, and marked unless it's ASCII" (
  mailbox: Text,
) {
  address = shown("{mailbox}@Example.com")
  expect address == unicode.lower(address)
  expect is_marked(address) != mailbox.bytes.is_ascii()
}
