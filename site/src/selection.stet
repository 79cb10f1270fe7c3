// What has been clicked, and the figures that follow from that.
import time
import ./household
import ./rules/focus { Focus, Pick }
import ./rules/months { Month }

pub var focus = Focus {}
var chosen_month: time.YearMonth? = none

pub live picks = @focus.picks()
pub live books = @focus.narrow(household.books)
pub live entries = @books.entries()
pub live ordinary = @books.ordinary()
pub live all_months = @books.period.months().map(it => Month.of(@books, it))

// Until someone chooses a month, the page explains the most expensive one.
pub live month: Month = @all_months.first_where(it => it.month == @chosen_month)
  else @all_months.max_by(it => (it.paid.total(), it.month))
  else panic("a period has at least one month")

pub fn choose_month(next: time.YearMonth) { @chosen_month = next }

pub fn month_after(steps: Int) -> time.YearMonth? {
  wanted = @month.month.plus_months(steps)
  @all_months.first_where(it => it.month == wanted)?.month
}

pub fn step_month(steps: Int) { choose_month(month_after(steps) else return) }

pub fn toggle(pick: Pick) { look_at(@focus.toggled(pick)) }

// The month stays as it was, unless that would leave nothing to see.
pub fn look_at(next: Focus) {
  current = copy @month.month
  @focus = next
  @chosen_month = if @entries.any(it => it.month() == current) { current } else { none }
}

pub fn clear() {
  @focus = Focus {}
  @chosen_month = none
}
