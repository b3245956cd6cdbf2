import test_tabs { css }
import ../steps { begin, ledger }

with test_tabs

test "each ledger ranks the clerks' draft by its own customs" {
  tab = begin()
  expect ledger(tab, :aubrenne) == "Karsk 8, Hrimm 6, Aubrenne 4, Oum 2, Lull 0"
  expect ledger(tab, :lull) == "Oum 10, Hrimm 8, Lull 5, Aubrenne 5, Karsk 2"
  expect ledger(tab, :hrimm) == "Lull 9, Oum 9, Karsk 8, Aubrenne 4, Hrimm 0"
  expect ledger(tab, :karsk) == "Karsk 12, Aubrenne 6, Lull 6, Hrimm 3, Oum 3"
  expect ledger(tab, :oum) == "Oum 9, Lull 9, Aubrenne 6, Hrimm 6, Karsk 0"
  expect tab.texts(css(".verdict"))
    == ["Below Karsk!", "Below Oum!", "Below Lull!", "Counts himself first", "Level with Lull"]
}

test "a ledger picks out the ceremony that's on the stage" {
  tab = begin()
  expect tab.texts(css("#ledger-lull .customs li")) == ["The last arrival ×2", "The warmest seat"]
  tab.click("Fire")
  expect tab.texts(css("#ledger-lull .current")) == ["The warmest seat"]
  expect tab.attribute(css("#ledger-lull .own .here"), "style") == "width: 15%;"
  expect tab.attribute(css("#ledger-lull .own .elsewhere"), "style") == "width: 10%;"
}
