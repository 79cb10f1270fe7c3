import test_tabs { css, open_tab }

with test_tabs

test "the page opens on a made-up family, and a category narrows it" {
  tab = open_tab("/")
  expect tab.texts(css(".answer span")) == ["An ordinary month costs"]
  tab.click("Kids")
  tab.click("Merchants")
  expect tab.texts(css(".answer span")) == ["An ordinary month of Kids costs"]
  expect tab.texts(css(".items .name"))
    == ["Treehouse Club", "Ms. Okafor Piano", "Camp Loon Lake", "Spoke & Chain"]
}
