import test_tabs { css, open_tab }
import ./steps { reach_tuesday }

with test_tabs

test "the opening introduces each court by its chief custom" {
  expect open_tab("/").texts(css(".prize")) == [
    "Prizes the deepest bow",
    "Prizes the last arrival",
    "Prizes the warmest seat",
    "Prizes the first arrival",
    "Prizes the slightest bow",
  ]
}

test "starting over asks first, and then forgets everything" {
  tab = reach_tuesday()
  tab.click("Start over")
  tab.click("Cancel")
  expect tab.texts(css("[aria-current=true]")) == ["Tuesday"]
  tab.click("Start over")
  tab.click("Begin again")
  tab.click("Receive the ambassadors")
  expect tab.is_visible("Early: Lull") and tab.is_disabled("Undo")
}
