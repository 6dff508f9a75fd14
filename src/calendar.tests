fn night_at(moment: Str, time_zone: Str) -> Text {
  "{tonight(time.parse(moment) else panic("not a time"), time_zone)}"
}

test "a night keeps its date until six in the morning, by the lodge's clock" {
  expect night_at("2027-03-01T23:59:00-07:00", "America/Phoenix") == "2027-03-01"
  expect night_at("2027-03-02T05:59:59-07:00", "America/Phoenix") == "2027-03-01"
  expect night_at("2027-03-02T06:00:00-07:00", "America/Phoenix") == "2027-03-02"
  expect night_at("2028-01-01T02:00:00+02:00", "Africa/Windhoek") == "2027-12-31"
}

test "the date still turns at six on a morning when the clocks change" {
  expect night_at("2027-03-14T06:00:00-06:00", "America/Denver") == "2027-03-14"
  expect night_at("2027-11-07T05:30:00-07:00", "America/Denver") == "2027-11-06"
}
