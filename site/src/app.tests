import test_tabs { css, open_tab }

with test_tabs

test "the opening introduces each court by its chief custom" {
  expect open_tab("/").texts(css(".prize")) == [
    "Prizes the deepest bow",
    "Prizes the last arrival",
    "Prizes the warmest seat",
    "Prizes the first arrival",
    "Prizes the slightest bow",
  ]
}
