// A bill is overdue as of the statement's last day, so one mistyped year could stop them all.
import time

const most_late = 3
const least_before = 10
const longest_usual_silence = 40
const silence_factor = 3

// If the latest few dates are long after the rest, returns the first of them.
pub fn first_late_date(dates: [time.Date]) -> time.Date? {
  sorted = dates.sorted()
  var longest = 0
  for before in 1..sorted.size {
    silence = time.days_between(sorted[before - 1], sorted[before])
    is_long = silence > max(longest_usual_silence, longest * silence_factor)
    if is_long and before >= least_before and sorted.size - before <= most_late {
      return sorted[before]
    }

    longest = max(longest, silence)
  }

  none
}
