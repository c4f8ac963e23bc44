test "an international number is dialed with its plus, and without the 0 for local callers" {
  expect "{dialing("(+264) 81 555 0101")}" == "tel:+264815550101"
  expect "{dialing("+264 (0)81 555 0101")}" == "tel:+264815550101"
}

test "however a number is laid out, the same one is dialed" {
  (indent, gap, rest) = (each("", " "), each("", " ", "-"), each("81 555 0101", "(81) 555-0101"))
  (country, dialed) = each(("+264", "+264"), ("(+264)", "+264"), ("00264", "00264"))
  expect "{dialing("{indent}{country}{gap}{each("", "(0)")}{rest}")}" == "tel:{dialed}815550101"
  expect "{dialing("{indent}{each("0", "(0)")}{gap}{rest}")}" == "tel:0815550101"
}
