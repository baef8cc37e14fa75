// Today's date on this device, and how far off the crane is.
import locale
import time

pub var today = local_today()

// The wall display stays on overnight.
task follow_the_date {
  loop {
    await sleep(1m)
    @today = local_today()
  }
}

fn local_today() -> time.Date { locale.local_date(Clock.now()) else time.date(Clock.now()) }

pub view CraneDay(day: time.Date?) {
  <p class="crane-day">
    if day is some(booked) {
      <b>{countdown(booked.day_number() - @today.day_number())}</b>
      " · {locale.date(booked)}"
    } else {
      "No crane is booked yet"
    }
  </p>
}

fn countdown(days: Int) -> Text {
  match days {
    0 => "Crane today"
    1 => "Crane tomorrow"
    _ if days < 0 => "Crane was due {(-days).with_noun("day", "days")} ago"
    else => "Crane in {days} days"
  }
}
