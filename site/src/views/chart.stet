// A stacked bar for each month, against the line of an ordinary one.
import ../rules/kinds { Kind }
import ../rules/months { Month }
import ../rules/split { Split }
import ../selection
import ./scale { Scale }
import ./words { money, month_name, rough_money, short_month }

// The steadiest kinds go at the bottom, so that what varies shows at the top.
const stacking: List<Kind> = [:monthly, :weekly, :habit, :yearly, :one_time]

pub view MonthlyChart() {
  var is_evened_out = false
  live splits = selection.all_months.map(it => if @is_evened_out { it.evened_out } else { it.paid })
  live ordinary = selection.ordinary.total()

  // Both ways of counting share a scale, so that only the bars move when they're switched.
  live scale = Scale.fitting(
    selection.all_months.flat_map(it => reach(it.paid) + reach(it.evened_out)) + [@ordinary]
  )

  <section class="panel" aria-labelledby="chart-title">
    <header>
      <hgroup>
        <h2 id="chart-title">"Month by month"</h2>
        <p>
          "Pick a month to see what made it unusual."
          if @ordinary > 0 { " The dashed line is an ordinary one." }
        </p>
      </hgroup>
      <div class="segmented" role="group" aria-label="How bills are counted">
        <button aria-pressed={not @is_evened_out} on.click={@is_evened_out = false}>
          "As paid"
        </button>
        <button aria-pressed={@is_evened_out} on.click={@is_evened_out = true}>
          "Bills spread out"
        </button>
      </div>
    </header>
    <div class="plot">
      <div class="guides" aria-hidden="true">
        for tick in @scale.ticks() {
          <div class="tick" style.bottom="{@scale.position(tick)}%">
            <span>{rough_money(tick)}</span>
          </div>
        }
        if @ordinary > 0 {
          <div class="ordinary-line" style.bottom="{@scale.position(@ordinary)}%">
            <span>"Ordinary {rough_money(@ordinary)}"</span>
          </div>
        }
      </div>
      <div class="bars" role="group" aria-label="Months">
        for at, month in selection.all_months {
          <Bar
            month={month}
            split={@splits[at]}
            scale={@scale}
            shows_year={is_labeled_with_year(month, at, @splits.size)}
          />
        }
      </div>
    </div>
  </section>
}

view Bar(month: Month, split: Split, scale: Scale, shows_year: Bool) {
  live is_partial = not selection.books.period.is_whole(month.month)
  live note = if @is_partial { ", for part of the month" } else { "" }

  <button
    class="plain bar"
    class.partial={@is_partial}
    aria-label={month_name(month.month)}
    aria-pressed={selection.month.month == month.month}
    data-tip="{month_name(month.month)}: {money(split.total())}{@note}"
    on.click={selection.choose_month(month.month)}
  >
    <span class="pile">
      for at, kind in stacking key at {
        <i
          class="kind-{kind.name}"
          style.bottom="{scale.position(foot_of(split, at))}%"
          style.height="{scale.length(split.part(kind).abs())}%"
        ></i>
      }
      <b style.bottom="{scale.position(reach(split)[1])}%">{rough_money(split.total())}</b>
    </span>
    <span class="month">{short_month(month.month)}</span>
    if shows_year { <span class="year">"{month.month.year}"</span> }
  </button>
}

// Among thin bars, the year of a first month that's late in it would run into January's.
fn is_labeled_with_year(bar: Month, at: Int, bar_count: Int) -> Bool {
  bar.month.month == 1 or (at == 0 and (13 - bar.month.month) * 8 >= bar_count)
}

// How far a bar goes below and above zero. A kind is below it when its refunds outweigh the rest.
fn reach(split: Split) -> List<Int> {
  [stacking.sum(it => min(split.part(it), 0)), stacking.sum(it => max(split.part(it), 0))]
}

fn foot_of(split: Split, at: Int) -> Int {
  cents = split.part(stacking[at])
  earlier = stacking[..at].map(it => split.part(it))
  if cents >= 0 { earlier.sum(it => max(it, 0)) } else { earlier.sum(it => min(it, 0)) + cents }
}
