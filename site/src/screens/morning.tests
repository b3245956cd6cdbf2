import test_tabs { css }
import ../steps { reach_tuesday }

with test_tabs

test "the replies' demands become Tuesday's conditions, and Monday's plan meets neither" {
  tab = reach_tuesday()
  expect tab.texts(css("h1")) == ["The replies bring 2 fresh demands"]
  demanded = tab.texts(css(".terms"))
  expect demanded.size == 2

  tab.reload()
  tab.click("Prepare the afternoon")
  expect tab.texts(css("[role=tab]")) == ["Gate", "Bows", "Fire", "Gifts"]
  expect tab.is_visible("Last: Lull")
  expect tab.count(css(".wanting")) == 2
  unmet = tab.texts(css(".unmet .words"))
  expect demanded.all(words => unmet.has(words))

  tab.click("Hold the ceremonies")
  expect tab.count(css(".postscript .bad")) == 2
  expect not tab.is_visible("Send the couriers")
}
