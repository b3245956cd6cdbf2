import json
import test_tabs { css }
import ../prose/letters { news }
import ../prose/reader { is_fair_reading, read_facts }
import ../rules/agenda { Agenda }
import ../rules/demands { Demand }
import ../rules/dispatch { Dispatch }
import ../rules/plan { Move }
import ../rules/samples { summit_after }
import ../saves { made_up_save, open_save, open_summit }
import ../steps { begin, please_everyone_on_monday, reach_tuesday, swap }

with test_tabs

test "the replies' demands become Tuesday's conditions, and Monday's plan meets neither" {
  tab = reach_tuesday()
  expect tab.texts(css("h1")) == ["The replies bring 2 fresh demands"]
  demanded = tab.texts(css(".terms"))
  expect demanded.size == 2

  tab.reload()
  tab.click("Prepare the afternoon")
  expect tab.texts(css("[role=tab]")) == ["Gate", "Bows", "Fire", "Gifts"]
  expect tab.is_visible("Last: Lull")
  expect tab.count(css(".wanting")) == 2
  unmet = tab.texts(css(".unmet .words"))
  expect demanded.all(words => unmet.has(words))

  tab.click("Hold the ceremonies")
  expect tab.count(css(".postscript .bad")) == 2
  expect not tab.is_visible("Send the couriers")
}

test "a demand is explained, holds up the couriers, and lets them go once it's met" {
  var agenda = Agenda(:tuesday), plan = Agenda(:tuesday).solution
  expect agenda.admit(Demand { court: :oum, ceremony: :gifts, wish: :best_place }, plan)
  plan.apply(:gifts, Move { guest: :oum, place: 3 })
  tab = open_save(made_up_save(:morning, plan, agenda))
  expect tab.has_text(css("#letter-oum"), "Now comes the matter of the gifts")
  expect tab.texts(css("#letter-oum .terms")) == ["Oum must have the smallest gift."]

  tab.click("Prepare the afternoon")
  tab.click("Hold the ceremonies")
  expect tab.texts(css("h1")) == ["A demand has gone unmet"]

  tab.click("Stage the day again")
  swap(tab, "Gifts", "Cheese: Oum", "Thimble: Karsk")
  tab.click("Hold the ceremonies")
  expect tab.texts(css(".postscript")) == ["P.S. Your demand was met."]
  tab.double_click("Send the couriers")
  expect tab.texts(css("h1")) == ["The replies bring 3 fresh demands"]
}

test "the same Monday brings different demands in different games" {
  set_time_limit(2m)
  tab = begin()
  var replies = Set<List<Text>>()
  for _ in 0..4 {
    please_everyone_on_monday(tab)
    tab.click("Hold the ceremonies")
    tab.click("Send the couriers")
    replies.add(tab.texts(css(".terms")))
    tab.click("Start over")
    tab.click("Begin again")
    tab.click("Receive the ambassadors")
  }

  expect replies.size >= 3
}

test "on any morning, each court answers last night's letter, and its demand joins the checklist" {
  set_time_limit(2m)
  (days, seed) = (each(1..4), each(0..4))
  summit = summit_after(days, seed)
  (tab, held) = (open_summit(summit), summit.earlier_days[days - 1])
  added = ["the gifts", "the toasts", "the portrait"][days - 1]
  expect tab.has_text(css(".lede"), "again, with {added} as well")
  for court in Court.all {
    paragraphs = tab.texts(css("#letter-{court.name} p"))
    if summit.agenda.demands.first_where(made => made.court == court) is some(demand) {
      told = read_facts(news(Dispatch(held, court), held.day).join(" "), court, "I")
      expect is_fair_reading(paragraphs[1], told, held, court, demand.ceremony)
      expect paragraphs[2] == terms(demand)
    } else {
      expect paragraphs[1] == "No instructions for today."
    }
  }

  tab.click("Prepare the afternoon")
  expect tab.texts(css(".unmet .words")).filter(words => words.contains(" must "))
    == summit.agenda.demands.map(terms)
}

test "a saved summit with a demand that no reply has room for isn't believed" {
  summit = summit_after(1, 0)
  first = json.encode(summit.agenda.demands[0])
  second = json.encode(Demand { ..summit.agenda.demands[0], wish: :attend })
  expect open_summit(summit).is_visible("Prepare the afternoon")
  forged = json.encode(summit).replace(first, "{second},{first}")
  expect open_save(forged).is_visible("Receive the ambassadors")
}
