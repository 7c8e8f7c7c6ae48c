// The diary, four months at a time, with the days that she could still dress for in green.
import icons { Icon }
import locale
import time { Date, YearMonth }
import ../art/figure { Figure, Worn }
import ../rules/wardrobe { Id }
import ../state/closet
import ../state/editing { can_open }
import ../state/spotlight
import ../state/today
import ../state/weather

const months_shown = 4

type Standing = covered | lost | uncounted | blank

// How many times the calendar has been turned forward, which is negative for the past.
var turns = 0

live months = List
  .filled_by(months_shown, i => (@turns - 1) * months_shown + i + 1)
  .filter_map(offset => today.date.year_month().plus_months(offset))

// A diary from another time zone, or from a device whose clock was wrong, may run past today.
live last_day = max(today.date, closet.wardrobe.diary.keys().max() else today.date)

// Tab stops at just one of the days, and the arrow keys move among them.
var last_focused = today.date

live tab_stop = if @months.has(@last_focused.year_month()) and can_open(@last_focused) {
  some(@last_focused)
} else {
  @months.flat_map(days_of).first_where(day => can_open(day))
}

task follow_choice {
  restart on weather.choice

  show_a_day_that_counts()
}

pub fn show_a_day_that_counts() {
  days = weather.counted.diary.keys()
  if not days.any(day => @months.has(day.year_month())) { turn_to(days.max() else return) }
}

fn turn_to(day: Date) {
  @turns = today.date.year_month().months_until(day.year_month()).ceil_div(months_shown)
}

fn days_of(month: YearMonth) -> List<Date> { month.first_day().through(month.last_day()) }

table days_to_step(key: Str) -> Int? {
  "ArrowLeft"  => -1
  "ArrowRight" => 1
  "ArrowUp"    => -7
  "ArrowDown"  => 7
  else         => none
}

fn step_from(day: Date, press: KeyEvent) {
  step = days_to_step(press.key) else return
  press.prevent_default()
  next = nearest_open(day.plus_days(step) else return, is_forward: step > 0) else return
  turn_to(next)
  Window.focus("day-{next}")
}

// After today only the logged days can be opened, so the arrows skip those between them.
fn nearest_open(day: Date, is_forward: Bool) -> Date? {
  if can_open(day) { return day }
  logged = closet.wardrobe.diary.keys()
  if is_forward {
    logged.filter(other => other > day).min()
  } else {
    (logged.filter(other => other < day) + [today.date]).max()
  }
}

pub view Calendar() {
  <section class="calendar page-width" aria-labelledby="calendar-title">
    <header>
      <h2 id="calendar-title">"Days you could still dress for"</h2>
      <p>"Choose a day to log it."</p>
      <ul class="legend">
        <li><span class="day covered"></span>"Covered"</li>
        <li><span class="day lost"></span>"Something blew away"</li>
        <li><span class="day uncounted"></span>"Doesn't count"</li>
        <li><span class="day blank"></span>"Not logged"</li>
      </ul>
      <button class="icon ghost" aria-label="Earlier months" on.click={@turns -= 1}>
        <Icon name={icons.chevron_left}/>
      </button>
      <button
        class="icon ghost"
        aria-label="Later months"
        disabled={@months.any(month => month >= @last_day.year_month())}
        on.click={@turns += 1}
      >
        <Icon name={icons.chevron_right}/>
      </button>
    </header>
    <div class="months">
      for month in @months key month { <Month month={month}/> }
    </div>
  </section>
}

view Month(month: YearMonth) {
  live days = days_of(month)
  live counted = @days.count(day => weather.counted.diary.has(day))
  live covered = @days.count(day => weather.now.covered.has(day))

  <div class="month">
    <h3>
      {locale.date(month.first_day(), :month_and_year)}
      if @counted > 0 { " " <small>"{@covered} of {@counted}"</small> }
    </h3>
    <div class="days">
      for column in 0..7 {
        <span class="weekday" aria-hidden="true">
          {locale.weekday_name((locale.first_weekday() - 1 + column) % 7 + 1, short: true)}
        </span>
      }
      for _ in 0..(month.first_day().weekday() - locale.first_weekday()).floor_mod(7) {
        <span></span>
      }
      for day in @days key day { <Day day={day}/> }
    </div>
  </div>
}

view Day(day: Date) {
  live outfit: List<Id> = closet.wardrobe.diary.get(day) else []
  live counts = weather.counted.diary.has(day)
  live missing = @outfit.filter(id => @counts and not weather.now.remaining.has(id))
  live worn =
    @outfit.map(id => Worn { garment: closet.wardrobe.garments[id], is_missing: @missing.has(id) })
  live standing: Standing = if weather.now.covered.has(day) {
    :covered
  } else if @outfit.is_empty() {
    :blank
  } else if @counts {
    :lost
  } else {
    :uncounted
  }

  live summary = match @standing {
    :covered => "covered, in {closet.titles(@outfit)}"
    :lost => "lost, without {closet.titles(@missing)}"
    :uncounted => "doesn't count, in {closet.titles(@outfit)}"
    :blank => "not logged"
  }

  <button
    id="day-{day}"
    class="plain day {@standing.name}"
    class.lit={spotlight.garment is some(id) and @outfit.has(id)}
    aria-label="{locale.date(day, :long)}: {@summary}"
    aria-current={if day == today.date { "date" } else { none }}
    disabled={not can_open(day)}
    tabindex={if @tab_stop == day { 0 } else { -1 }}
    on.focus={@last_focused = day}
    on.keydown={step_from(day, event)}
    on.click={editing.open(:day(day))}
  >
    <span class="date">{day.day}</span>
    if @standing != :blank { <Figure outfit={@worn}/> }
  </button>
}
