// The scoreboard as it was at any point in a week.
import icons { Icon }
import locale
import time
import ../../share/changes
import ../../src/history { Stretch }
import ./calendar
import ./layout { Shell }
import ./no_barn { NoBarn }
import ./scoreboard { Scoreboard }
import ./weeks { Day, days_after, midnight }

// A busy week plays in about twenty seconds.
const tick_length = 150ms
const most_ticks = 130

view ReplayScreen() at "/replay" in Shell {
  live barn_id = await Server.history.barn_to_replay()
  var weeks_back = 0
  live first_day = days_after(calendar.today, -6 - 7 * @weeks_back)

  <title>"Replay"</title>
  if @barn_id is some(barn_id) {
    <main class="dark wall-ground replay">
      <div class="wall-heading">
        <h1>"Replay the week"</h1>
        <button class="small" on.click={@weeks_back += 1}>"Earlier"</button>
        <p class="dates">
          "{locale.date(@first_day, :month_and_day)} to "
          {locale.date(days_after(@first_day, 6), :month_and_day)}
        </p>
        <button class="small" disabled={@weeks_back == 0} on.click={@weeks_back -= 1}>
          "Later"
        </button>
      </div>
      <Week key="{barn_id} {@first_day}" barn_id={barn_id} first_day={@first_day}/>
    </main>
  } else {
    <NoBarn/>
  }
}

view Week(barn_id: Str, first_day: time.Date) {
  live week = Server.history.between(midnight(first_day), midnight(days_after(first_day, 7)))

  if @week is some(week) {
    <Player barn_id={barn_id} week={week} first_day={first_day}/>
  } else {
    <p role="status">"Fetching the week…"</p>
  }
}

view Player(barn_id: Str, week: Stretch, first_day: time.Date) {
  var position = 0  // How many of the week's entries are shown.
  var is_playing = false
  live total = week.entries.size
  live played = min(@position, @total)
  live frame = changes.after_all(week.start, week.entries[..@played])
  live latest = week.entries[max(0, @played - 4)..@played].reversed()
  live days = weeks.days_of(week, first_day)

  task play {
    run while @is_playing

    if @position >= @total { @position = 0 }
    while @position < @total {
      await sleep(tick_length)
      @position = min(@total, @position + @total.ceil_div(most_ticks))
    }

    @is_playing = false
  }

  <div class="controls">
    <button class="primary" disabled={@total == 0} on.click={@is_playing = not @is_playing}>
      if @is_playing { <Icon name={icons.pause}/>"Pause" } else { <Icon name={icons.play}/>"Play" }
    </button>
    <input type="range" aria-label="Point in the week" min="0" max={@total} value={edit @position}/>
    <p class="clock">
      match @latest.first() {
        some(entry) => "{locale.date_time(entry.stamp.at, :month_and_day)}"
        none if @total == 0 => "No work this week"
        none => "As the week began"
      }
    </p>
  </div>
  <div class="days">
    busiest = @days.map(day => day.steps).max() else 0
    for day in @days key day.date.day_number() {
      <DayButton
        day={day}
        busiest={busiest}
        class.played={0 < day.end <= @played}
        on.click={(@position, @is_playing) = (day.end, false)}
      />
    }
  </div>
  <Scoreboard
    barn_id={barn_id}
    frame={@frame}
    names={week.names}
    latest={@latest}
    question="If the crane had come then"
  />
}

view DayButton(day: Day, busiest: Int, ...button) {
  weekday = locale.weekday_name(day.date.weekday(), short: true)
  <button class="plain day" ...>
    <b>"{weekday} {day.date.day}"</b>
    <span class="lifts-up" class.zero={day.lifts_up == 0}>
      {day.lifts_up.with_noun("lift", "lifts")}
    </span>
    <span class="bar" style.width="{100 * day.steps / max(1, busiest)}%"></span>
    <small>{day.steps.with_noun("step", "steps")}</small>
  </button>
}
