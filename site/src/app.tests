import test_tabs { css, open_tab }

with test_tabs

test "the page opens on a made-up family, and a category narrows it" {
  tab = open_tab("/")
  expect tab.texts(css(".answer span")) == ["An ordinary month costs"]
  tab.click("Kids")
  tab.click("Merchants")
  expect tab.texts(css(".answer span")) == ["An ordinary month of Kids costs"]
  expect tab.texts(css(".items .name"))
    == ["Treehouse Club", "Ms. Okafor Piano", "Camp Loon Lake", "Spoke & Chain"]
}

test "the chart has a bar for each month, and one of them is chosen" {
  tab = open_tab("/")
  tab.click("March 2025")
  expect tab.count(css(".bar")) == 24
  expect tab.attribute(css(".bar[aria-pressed=true]"), "aria-label") == "March 2025"
}
