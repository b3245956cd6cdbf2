import test_tabs { css, open_tab }
import ./saves { saved_text }
import ./steps { begin, please_everyone_on_monday, reach_tuesday }

with test_tabs

test "the opening introduces each court by its chief custom" {
  expect open_tab("/").texts(css(".prize")) == [
    "Prizes the deepest bow",
    "Prizes the last arrival",
    "Prizes the warmest seat",
    "Prizes the first arrival",
    "Prizes the slightest bow",
  ]
}

test "starting over asks first, and then forgets everything" {
  tab = reach_tuesday()
  tab.click("Start over")
  tab.click("Cancel")
  expect tab.texts(css("[aria-current=true]")) == ["Tuesday"]
  tab.click("Start over")
  tab.click("Begin again")
  tab.click("Receive the ambassadors")
  expect tab.is_visible("Early: Lull") and tab.is_disabled("Undo")
}

test "a day's screens fit a phone" {
  set_time_limit(1m)
  tab = begin()
  tab.resize(360, 740)
  please_everyone_on_monday(tab)
  for step in ["Hold the ceremonies", "Send the couriers", "Prepare the afternoon"] {
    tab.click(step)
    expect not tab.overflows_horizontally(css("html"))
  }
}

test "clicking at random breaks nothing" {
  set_time_limit(2m)
  tab = reach_tuesday()
  tab.run_random_steps(60)
  expect tab.count(css("main")) == 1
}

test "clicking at random breaks nothing in a frugal summit" {
  set_time_limit(2m)
  tab = open_tab("/")
  tab.click("Begin a frugal summit")
  tab.run_random_steps(60)
  expect tab.count(css("main")) == 1
}

test "the opening says so if it stands in for a summit that couldn't be read" {
  tab = begin()
  saved = saved_text(tab)
  tab.store(:local, "summit", saved[..saved.size / 2])
  tab.reload()
  expect tab.texts(css(".alert"))
    == ["The summit that was saved in this browser could not be read, so this is a new one."]

  tab.click("Receive the ambassadors")
  tab.click("Start over")
  tab.click("Begin again")
  expect tab.is_visible("Receive the ambassadors") and tab.count(css(".alert")) == 0
  expect open_tab("/", browser: "new").count(css(".alert")) == 0
}
