// Departure dates in words. Each is counted from the lodge's night, and not the device's date.
import locale
import time { Date }
import ../../src/stay_life { Standing }

pub fn nights_left(leaves_on: Date, tonight: Date) -> Text {
  nights = time.days_between(tonight, leaves_on)
  if nights <= 0 {
    "Has left"
  } else if nights == 1 {
    "Final night"
  } else {
    "{nights} nights left"
  }
}

pub fn short_date(day: Date) -> Text {
  "{locale.date(day, :short_weekday)}, {locale.date(day, :month_and_day)}"
}

// This names the date, since after midnight today's would make it the guest's final night.
pub view CheckOutHint(condition: Str, tonight: Date) {
  <p class="muted">"{condition}, choose {short_date(tonight)}."</p>
}

pub view NightsLeft(leaves_on: Date, tonight: Date) {
  <span
    class="badge"
    class.warning={time.days_between(tonight, leaves_on) == 1}
    data-tip="Departure: {short_date(leaves_on)}"
  >
    {nights_left(leaves_on, tonight)}
  </span>
}

pub view StayBadge(standing: Standing, leaves_on: Date, tonight: Date) {
  match standing {
    :here | :left => <NightsLeft leaves_on={leaves_on} tonight={tonight}/>
    :expected => <span class="badge" data-tip="Departure: {short_date(leaves_on)}">"Expected"</span>
    :never_came => <span class="badge">"Never checked in"</span>
  }
}
