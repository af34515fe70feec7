import test_tabs { css, open_tab }

with test_tabs

test "the first screen picks the example's six bottles out of the catalog" {
  tab = open_tab("/")
  expect tab.texts(css("h1")) == ["32 bottles in the catalog. This building needs 6."]
  expect tab.count(css(".place")) == 32 and tab.count(css(".place.needed")) == 6
}
