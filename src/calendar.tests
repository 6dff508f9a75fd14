fn night_at(moment: Str, time_zone: Str) -> Text {
  "{tonight(time.parse(moment) else panic("not a time"), time_zone)}"
}

test "a night keeps its date until six in the morning, by the lodge's clock" {
  expect night_at("2027-03-01T23:59:00-07:00", "America/Phoenix") == "2027-03-01"
  expect night_at("2027-03-02T05:59:59-07:00", "America/Phoenix") == "2027-03-01"
  expect night_at("2027-03-02T06:00:00-07:00", "America/Phoenix") == "2027-03-02"
  expect night_at("2028-01-01T02:00:00+02:00", "Africa/Windhoek") == "2027-12-31"
}

test "the date still turns at six on a morning when the clocks change" {
  expect night_at("2027-03-14T06:00:00-06:00", "America/Denver") == "2027-03-14"
  expect night_at("2027-11-07T05:30:00-07:00", "America/Denver") == "2027-11-06"
}

// Neither of these zones changes its clocks.
test "the night is the lodge's date as it was six hours ago" (minutes: u16, days: u16) {
  (zone, offset) = each(("America/Phoenix", -7h), ("Asia/Kathmandu", 5h + 45m))
  now = Date { year: 2027, month: 1, day: 1 }.start_of_day() + 24h * days + 1m * minutes
  expect tonight(now, zone) == time.date(now + offset - 6h)
}

// Chile's clocks go back at midnight, which is when a night could be counted twice.
test "through a whole year the night never goes back, or skips a date" {
  zone = each("America/Santiago", "America/Denver")
  start = Date { year: 2027, month: 1, day: 1 }.start_of_day()
  nights = List.filled_by(365 * 24, hour => tonight(start + 1h * hour, zone).day_number())
  for hour in 1..nights.size { expect nights[hour] - nights[hour - 1] is 0 | 1 }
}
