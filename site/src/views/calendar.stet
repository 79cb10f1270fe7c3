// The chosen month as a wall calendar, beside every month as rows of dots. Among the dots, a
// monthly bill makes a column and a weekly one makes diagonals.
import time
import ../rules/days { Day, days_by_month }
import ../rules/ledger { Entry }
import ../selection
import ./stepper { MonthStepper }
import ./words { day_name, money, month_name, rough_money, short_month }

const weekdays: List<Text> = ["Mon", "Tue", "Wed", "Thu", "Fri", "Sat", "Sun"]
const rows_of_dots = 24
const smallest_dot = 4.0
const largest_dot = 17.0

pub view Calendar() {
  live days = days_by_month(selection.entries)
  live month = selection.month.month

  <section class="panel calendar" aria-labelledby="calendar-title">
    <header>
      <hgroup>
        <h2 id="calendar-title">"{month_name(@month)}, day by day"</h2>
        <p>"Pick a purchase to follow its merchant through every month."</p>
      </hgroup>
      <MonthStepper/>
    </header>
    <div class="calendars">
      <Wall month={@month} days={@days.get(@month) else []}/>
      <EveryMonth days={@days}/>
    </div>
  </section>
}

view Wall(month: time.YearMonth, days: [Day]) {
  <div class="wall">
    for name in weekdays { <span class="weekday" aria-hidden="true">{name}</span> }
    for date in month.first_day().through(month.last_day()) key date {
      <div
        class="day"
        class.outside={not selection.books.period.has(date)}
        style.grid-column="{date.weekday()}"
      >
        <time>"{date.day}"</time>
        if days.first_where(it => it.date == date) is some(day) {
          <b>{rough_money(day.total())}</b>
          for at, entry in day.entries key at { <Purchase entry={entry}/> }
        }
      </div>
    }
  </div>
}

view Purchase(entry: Entry) {
  <button
    class="plain purchase kind-{entry.source.kind().name}"
    class.refund={entry.cents() < 0}
    data-tip="{entry.source.merchant}: {money(entry.cents())} · {entry.source.kind().label}"
    on.click={selection.toggle(:merchant(entry.source.merchant))}
  >
    {entry.source.merchant}
  </button>
}

view EveryMonth(days: Map<time.YearMonth, List<Day>>) {
  // A long history is shown two years at a time, counting back from its end.
  live months =
    selection.books.period.months().filter(it => page_of(it) == page_of(selection.month.month))
  live largest = days.values().flatten().map(it => it.total().abs()).max() else 0

  <div class="every-month" role="group" aria-label="Every month">
    <div class="ruler" aria-hidden="true">
      for day in [1, 8, 15, 22, 29] { <span style.grid-column="{day + 1}">"{day}"</span> }
    </div>
    for at, month in @months key month {
      <button
        class="plain dots"
        aria-label="Days of {month_name(month)}"
        aria-pressed={month == selection.month.month}
        on.click={selection.choose_month(month)}
      >
        <span>
          {short_month(month)} if at == 0 or month.month == 1 { <b>" {month.year}"</b> }
        </span>
        for day in days.get(month) else [] { <Dot day={day} largest={@largest}/> }
      </button>
    }
  </div>
}

fn page_of(month: time.YearMonth) -> Int {
  month.months_until(selection.books.period.last.year_month()) / rows_of_dots
}

// A dot's area is in proportion to the day's spending, down to a size that can still be seen.
view Dot(day: Day, largest: Int) {
  width = max(largest_dot * (F64(day.total().abs()) / F64(max(largest, 1))).sqrt(), smallest_dot)

  <i
    class="kind-{day.main_kind().name}"
    class.refund={day.total() < 0}
    data-tip="{day_name(day.date)}: {money(day.total())}"
    style.grid-column="{day.date.day + 1}"
    style.width="{width.round()}px"
  ></i>
}
