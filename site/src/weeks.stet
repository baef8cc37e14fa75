// Seven days of the log, by this device's calendar.
import locale
import time
import ../../share/changes
import ../../share/frames { Frame }
import ../../share/joints { all_steps }
import ../../share/score
import ../../src/history { Stretch }

// `end` is how many of the week's entries had been made when the day was over.
pub data Day { date: time.Date, steps: Int, end: Size, lifts_up: Int }

pub fn days_after(date: time.Date, count: Int) -> time.Date {
  date.plus_days(count) else panic("the calendar has room for any barn")
}

pub fn midnight(date: time.Date) -> Moment {
  start = time.TimeOfDay.parse("00:00") else never
  locale.moment_at(date, start) else date.start_of_day()
}

pub fn days_of(week: Stretch, first_day: time.Date) -> List<Day> {
  var frame = week.start, start = 0, days = List<Day>()
  for date in first_day.through(days_after(first_day, 6)) {
    end = start + changes.made_before(week.entries[start..], midnight(days_after(date, 1)))
    entries = week.entries[start..end]
    evening = changes.after_all(frame, entries)
    days.push(Day {
      date,
      steps: new_steps(frame, evening),
      end,
      lifts_up: score.lifts_up(evening),
    })

    (frame, start) = (evening, end)
  }

  days
}

// The log would count a step twice if it had been taken back and recorded again.
fn new_steps(was: Frame, now: Frame) -> Int {
  now.joints.sum(joint => {
    all_steps.count(
      step => joint.has(step) and joint.stamp(step) != was.joints[joint.id].stamp(step)
    )
  })
}
