// The lodge's calendar. Its date turns at dawn and not at midnight, so that one night under the
// stars has one date.
import time { Date }
import tzdata

const dawn_hour = 6

// Returns the date of the night that's under way, or else of the one that comes next.
pub fn tonight(now: Moment, time_zone: Str) -> Date {
  zone = tzdata.load(time_zone) else panic("only a known time zone is saved")
  wall = zone.to_local(now)
  if wall.time.hour >= dawn_hour { return wall.date }
  wall.date.plus_days(-1) else panic("the clock is past the year 0")
}
