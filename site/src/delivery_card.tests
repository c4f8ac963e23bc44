test "an international number is dialed with its plus, and without the 0 for local callers" {
  expect "{dialing("(+264) 81 555 0101")}" == "tel:+264815550101"
  expect "{dialing("+264 (0)81 555 0101")}" == "tel:+264815550101"
}
