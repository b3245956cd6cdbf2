// Steps that the page's tests share.
import test_tabs { BrowserTab, css, open_tab }
import ./rules/protocol { Court }

pub fn begin() -> BrowserTab {
  tab = open_tab("/")
  tab.click("Receive the ambassadors")
  tab
}

// One ambassador's ranking, as in "Karsk 8, Hrimm 6, …".
pub fn ledger(tab: BrowserTab, judge: Court) -> Text {
  guests = tab.texts(css("#ledger-{judge.name} .guest"))
  tallies = tab.texts(css("#ledger-{judge.name} .tally"))
  List.filled_by(guests.size, i => "{guests[i]} {tallies[i]}").join(", ")
}
