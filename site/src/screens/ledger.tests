import test_tabs { css }
import ../rules/agenda { Agenda }
import ../rules/samples { Staging, summit_staged }
import ../saves { made_up_save, open_save, open_summit }
import ../steps { begin, ledger, true_ledger, true_verdicts }

with test_tabs

test "each ledger ranks the clerks' draft by its own customs" {
  tab = begin()
  expect ledger(tab, :aubrenne) == "Karsk 8, Hrimm 6, Aubrenne 4, Oum 2, Lull 0"
  expect ledger(tab, :lull) == "Oum 10, Hrimm 8, Lull 5, Aubrenne 5, Karsk 2"
  expect ledger(tab, :hrimm) == "Lull 9, Oum 9, Karsk 8, Aubrenne 4, Hrimm 0"
  expect ledger(tab, :karsk) == "Karsk 12, Aubrenne 6, Lull 6, Hrimm 3, Oum 3"
  expect ledger(tab, :oum) == "Oum 9, Lull 9, Aubrenne 6, Hrimm 6, Karsk 0"
  expect tab.texts(css(".verdict"))
    == ["Below Karsk!", "Below Oum!", "Below Lull!", "Counts himself first", "Level with Lull"]
}

test "a ledger picks out the ceremony that's on the stage" {
  tab = begin()
  expect tab.texts(css("#ledger-lull .customs li")) == ["The last arrival ×2", "The warmest seat"]
  tab.click("Fire")
  expect tab.texts(css("#ledger-lull .current")) == ["The warmest seat"]
  expect tab.attribute(css("#ledger-lull .own .here"), "style") == "width: 15%;"
  expect tab.attribute(css("#ledger-lull .own .elsewhere"), "style") == "width: 10%;"
}

test "on any afternoon, the ledgers show the counts that the rules go by" {
  set_time_limit(2m)
  summit = summit_staged(each(0..4), Staging.all[each(0..4)])
  tab = open_summit(summit)
  for judge in Court.all { expect ledger(tab, judge) == true_ledger(summit.plan, judge) }
  expect tab.texts(css(".verdict")) == true_verdicts(summit.plan)
}

test "by Thursday, each ledger lists all four of its court's customs" {
  tab = open_save(made_up_save(:afternoon, Plan.draft(:thursday), Agenda(:thursday)))
  expect Court.all.map(judge => tab.texts(css("#ledger-{judge.name} .customs li")).join(", ")) == [
    "The deepest bow ×2, The largest gift, The longest toast, The portrait’s center",
    "The last arrival ×2, The warmest seat, The longest toast, The portrait’s center",
    "The first arrival, The warmest seat ×2, The largest gift, The shortest toast",
    "The first arrival ×2, The deepest bow, The shortest toast, The portrait’s center",
    "The last arrival, The slightest bow ×2, The smallest gift, The portrait’s edge",
  ]
}
