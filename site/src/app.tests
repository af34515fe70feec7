import test_tabs { css, open_tab }

with test_tabs

test "the first screen picks the example's six bottles out of the catalog" {
  tab = open_tab("/")
  expect tab.texts(css("h1")) == ["32 bottles in the catalog. This building needs 6."]
  expect tab.texts(css(".caption")) == [
    "The bottles in color cover 27 of 28 jobs in Harbor House Hotel. Nothing on offer is safe for the rest.",
  ]
  for title in ["Soft Tide", "Quarry", "White Flag", "Night Watch", "Slow Soak", "Deep Pile"] {
    expect tab.count(css(".needed[aria-label='About {title}']")) == 1
  }

  expect tab.count(css(".place")) == 32 and tab.count(css(".place.needed")) == 6
}
