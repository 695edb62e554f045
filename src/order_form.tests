fn due_in_berlin(text: Str) -> Text? {
  berlin = zone.parse_posix("CET-1CEST,M3.5.0,M10.5.0/3") else panic("that's a zone")
  read_due(text, berlin).map(due => zone.format("%F %R", due))
}

test "a due time is on the shop's clock, unless it has an offset" {
  expect due_in_berlin("2027-03-01T17:00") == "2027-03-01 16:00"
  expect due_in_berlin("2027-03-01T17:00:59Z") == "2027-03-01 17:00"
}

test "a due time in a change of the clocks takes its earlier reading" {
  expect due_in_berlin("2027-03-28T02:30") == "2027-03-28 00:30"
  expect due_in_berlin("2027-10-31T02:30") == "2027-10-31 00:30"
}

test "a due time is a real date, with a time of day" {
  expect due_in_berlin(each("2027-03-02", "2027-02-30T10:00", "soon")) is none
}
