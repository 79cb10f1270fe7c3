import test_tabs { css, open_tab }
import ./helpers { bill_rows, open_small_household, open_with_rows }

with test_tabs

test "the page opens on a made-up family, and a category narrows it" {
  tab = open_tab("/")
  expect tab.texts(css(".answer span")) == ["An ordinary month costs"]
  tab.click("Kids")
  tab.click("Merchants")
  expect tab.texts(css(".answer span")) == ["An ordinary month of Kids costs"]
  expect tab.texts(css(".items .name"))
    == ["Treehouse Club", "Ms. Okafor Piano", "Camp Loon Lake", "Spoke & Chain"]
}

test "the chart has a bar for each month, and one of them is chosen" {
  tab = open_tab("/")
  tab.click("March 2025")
  expect tab.count(css(".bar")) == 24
  expect tab.attribute(css(".bar[aria-pressed=true]"), "aria-label") == "March 2025"
}

test "a short history says what it can't show" {
  tab = open_with_rows("2026-01-05, Gym, 40\n2026-02-05, Gym, 40")
  expect tab.has_text(css(".short-history"), "A monthly bill takes three payments")
  expect tab.has_text(css(".explanation"), "Only part of this month is here.")
}

test "long lists of merchants and reasons unfold" {
  tab = open_tab("/")
  tab.click("Merchants")
  expect tab.count(css(".items .line")) == 12
  tab.click("Show all 39")
  expect tab.count(css(".items .line")) == 39
  expect tab.count(css(".cause-timing small")) == 4
  tab.click(css(".cause-timing .rest"))
  expect tab.count(css(".cause-timing small")) == 10
}

test "the page fits a phone" {
  set_time_limit(120s)
  tab = open_tab("/")
  tab.resize(360, 740)
  expect not tab.overflows_horizontally(css("html"))
}

test "clicking at random never breaks the page" {
  set_time_limit(120s)
  tab = match each(0..3) {
    0 => open_small_household()
    1 => open_with_rows("2026-01-15, Shop, 0")
    else => open_with_rows("2026-01-15, Shop, 5\n2026-03-15, Shop, -50")
  }

  tab.run_random_steps(60)
}

test "README.md's example gives the figures that it says" {
  tab = open_with_rows("""
    Date,Description,Amount
    2026-01-01,Landlord,1000.00
    2026-01-08,Grocer,90.00
    2026-01-22,Grocer,110.00
    2026-02-01,Landlord,1000.00
    2026-02-10,Grocer,200.00
    2026-02-14,Plumber,300.00
    2026-03-01,Landlord,1000.00
    2026-03-06,Grocer,120.00
    2026-03-30,Grocer,80.00
    """)
  expect tab.texts(css(".answer strong, .figure"))
    == ["$1,200.00", "$1,200.00", "$0.00", "+$100.00"]
  expect bill_rows(tab) == ["Landlord|Every month||Mar 1, 2026|$1,000.00|$1,000.00|$1,000.00"]
  expect tab.texts(css("[aria-label=Habits] .amount")) == ["$200.00"]
  expect tab.is_visible("Why February 2026 cost $1,500.00")
  expect tab.texts(css(".step b")) == ["$1,200.00", "$0.00", "$0.00", "+$300.00", "$1,500.00"]
}
