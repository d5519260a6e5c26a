fn morning_after(moment: Str, zone_name: Str) -> Text {
  home = Family { name: "Us", zone: zone_name, code: "" }
  time.format(home.next_morning(time.parse(moment) else panic("that's a time")))
}

test "the next morning is the next 7 o'clock at home, even when the clocks change" {
  expect morning_after("2027-03-01T22:59:00Z", "Australia/Perth") == "2027-03-01T23:00:00.000Z"
  expect morning_after("2027-03-01T23:00:00Z", "Australia/Perth") == "2027-03-02T23:00:00.000Z"
  expect morning_after("2027-03-13T12:00:00Z", "America/New_York") == "2027-03-14T11:00:00.000Z"
}
