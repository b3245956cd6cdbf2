import test_tabs { BrowserTab, css, open_tab }
import ../rules/samples { frugal_monday, summit_after, won_alone }
import ../saves { open_summit, save_elsewhere, saved_summit }
import ../steps { appease_everyone_on_monday, follow_advice, please_everyone_on_monday, swap }

with test_tabs

// Holds Monday as it's staged, and wins the other three days with no advice.
fn finish(tab: BrowserTab) {
  tab.click("Hold the ceremonies")
  tab.click("Send the couriers")
  save_elsewhere(tab, won_alone(saved_summit(tab), 3, 0))
}

fn row(tab: BrowserTab, day: Int) -> List<Text> {
  tab.texts(css("#account tbody tr:nth-child({day + 1}) td"))
}

fn win_monday_alone(tab: BrowserTab) {
  swap(tab, "Gate", "Early: Lull", "Last: Hrimm")
  swap(tab, "Bows", "To the waist: Aubrenne", "To the floor: Karsk")
  swap(tab, "Bows", "An eyebrow: Lull", "Peacocks: nobody")
  swap(tab, "Fire", "In the draft: Hrimm", "By the fire: Oum")
}

test "four days with all five first and no advice earn the closing line" {
  tab = open_summit(frugal_monday())
  win_monday_alone(tab)
  finish(tab)
  expect tab.texts(css("#account th"))
    == ["Day", "Cards rewritten", "Allowance", "All five first", "Chamberlain"]
  expect row(tab, 0) == ["Monday", "7", "7", "Yes", "Not asked"]
  expect tab.count(css(".closing")) == 1
}

test "a Monday that the chamberlain mended is entered as asked" {
  tab = open_summit(frugal_monday())
  please_everyone_on_monday(tab)
  follow_advice(tab)
  finish(tab)
  expect row(tab, 0) == ["Monday", "7", "7", "Yes", "Asked"]
  expect tab.count(css(".closing")) == 0
}

test "a Monday with ties is entered at what it cost" {
  tab = open_summit(frugal_monday())
  appease_everyone_on_monday(tab)
  finish(tab)
  expect row(tab, 0) == ["Monday", "5", "7", "No", "Not asked"]
  expect tab.count(css(".closing")) == 0
}

test "merely opening the advice counts, after a warning, and nothing erases it" {
  tab = open_summit(frugal_monday())
  expect tab.texts(css("#caution")) == ["Even opening his advice goes in the Duchess’s account."]
  tab.click("Ask the old chamberlain")
  expect tab.has_text(css(".remark"), "is 7 cards away")
  match each(0..3) {
    0 => {
      tab.click("Thank him")
      tab.reload()
    }
    1 => {
      tab.click("Arrange it so")
      tab.click("Undo")
    }
    else => {
      tab.press("escape")
      tab.click("Hold the ceremonies")
      tab.click("Stage the day again")
    }
  }

  expect tab.texts(css("#caution")) == ["The Duchess’s account says that you asked him today."]
  win_monday_alone(tab)
  finish(tab)
  expect row(tab, 0) == ["Monday", "7", "7", "Yes", "Asked"]
  expect tab.count(css(".closing")) == 0
}

test "a new day begins with the chamberlain unasked, and nothing to undo or put back" {
  set_time_limit(2m)
  tab = open_tab("/")
  tab.click("Begin a frugal summit")
  follow_advice(tab)
  expect tab.texts(css("#caution")) == ["The Duchess’s account says that you asked him today."]
  tab.click("Hold the ceremonies")
  tab.click("Send the couriers")
  tab.click("Prepare the afternoon")
  expect tab.texts(css("#caution")) == ["Even opening his advice goes in the Duchess’s account."]
  expect tab.is_disabled("Undo") and tab.is_disabled("Put the morning’s cards back")
}

test "each day has its own line, and advice on any one of them forfeits the closing line" {
  asked = each(0..4)
  var summit = won_alone(frugal_monday(), asked, 0)
  summit.prepare()
  _ = summit.ask_chamberlain()
  summit = won_alone(summit, 4 - asked, 0)
  tab = open_summit(summit)
  for day, name in ["Monday", "Tuesday", "Wednesday", "Thursday"] {
    cards = "{summit.budgets[day].allowance()}"
    expect row(tab, day)
      == [name, cards, cards, "Yes", if day == asked { "Asked" } else { "Not asked" }]
  }

  expect tab.count(css(".closing")) == 0
}

test "an ordinary summit has no account" {
  tab = open_summit(summit_after(4, 0))
  expect tab.count(css("#daybook")) == 1 and tab.count(css("#account")) == 0
}

test "the account fits a phone, and is the last thing on the printout" {
  tab = open_summit(won_alone(frugal_monday(), 4, 0))
  tab.resize(each(320, 720), 1000)
  expect not tab.overflows_horizontally(css("html"))
  tab.set_printing(true)
  (whole, last) = (tab.bounding_box(css("html")), tab.bounding_box(css("#account")))
  expect whole.y + whole.height == last.y + last.height
  expect row(tab, 0).size == 5 and tab.count(css(".closing")) == 1
}
