import test_tabs { BrowserTab, css, open_tab }
import ../rules/samples { frugal_monday }
import ../saves { open_costly_thursday, open_save, open_summit, save_before_frugal_summits }
import ../steps {
  appease_everyone_on_monday, begin, count, follow_advice, please_everyone_on_monday, show,
  spot_names, swap,
}

with test_tabs

fn stages(tab: BrowserTab) -> List<Text> {
  ["Gate", "Bows", "Fire"].map(ceremony => {
    show(tab, ceremony)
    spot_names(tab)
  })
}

test "the count follows the cards and not the moves, and putting them back can be undone" {
  tab = open_summit(frugal_monday())
  expect count(tab) == "0 of 7 cards" and tab.is_disabled("Put the morning’s cards back")
  morning = stages(tab)
  for (from, to, cards) in [
    ("On time: Aubrenne", "First: Karsk", 2),
    ("On time: Karsk", "Early: Lull", 3),
    ("Last: Hrimm", "Peacocks: nobody", 4),
    ("Late: Oum", "Last: nobody", 5),
    ("Last: Oum", "Late: nobody", 4),
  ] {
    swap(tab, "Gate", from, to)
    expect count(tab) == "{cards} of 7 cards"
  }

  staged = stages(tab)
  tab.click("Put the morning’s cards back")
  expect count(tab) == "0 of 7 cards" and stages(tab) == morning
  tab.click("Undo")
  expect count(tab) == "4 of 7 cards" and stages(tab) == staged
}

test "one press puts back the cards of every ceremony" {
  tab = open_summit(frugal_monday())
  please_everyone_on_monday(tab)
  tab.click("Put the morning’s cards back")
  expect tab.texts(css(".share")) == ["0", "0", "0"]
  tab.click("Undo")
  expect tab.texts(css(".share")) == ["2", "4", "2"]
}

test "a card over the allowance holds up the ceremonies, before and after a reload" {
  tab = open_summit(frugal_monday())
  please_everyone_on_monday(tab)
  for _ in 0..2 {
    expect tab.texts(css(".verdict")) == List.filled(5, "Counts himself first")
    expect count(tab) == "8 of 7 cards" and tab.texts(css(".share")) == ["2", "4", "2"]
    expect tab.texts(css(".unmet .words")) == ["You are 1 card over the allowance of 7."]
    expect tab.is_disabled("Hold the ceremonies")
    tab.reload()
  }

  swap(tab, "Gate", "First: Karsk", "On time: Aubrenne")
  expect tab.texts(css(".unmet .words")).has("You are 3 cards over the allowance of 7.")
}

test "the chamberlain brings a stage that's over its allowance back within it" {
  tab = open_summit(frugal_monday())
  please_everyone_on_monday(tab)
  before = stages(tab)
  tab.click("Ask the old chamberlain")
  expect tab.has_text(css(".remark"), "is 2 cards away")
  tab.click("Thank him")
  follow_advice(tab)
  bows = "To the floor: Aubrenne, To the knee: Hrimm, To the waist: Karsk, A nod: Oum, An eyebrow: nobody, Peacocks: Lull"
  expect stages(tab) == [before[0], bows, before[2]]
  expect count(tab) == "7 of 7 cards"
  expect tab.texts(css(".met .words")).has("At most 7 cards may be rewritten.")
  tab.click("Hold the ceremonies")
  expect tab.texts(css("h1")) == ["Everyone came first"]
}

test "restaging keeps the count, and the next day begins from the afternoon that was held" {
  tab = open_summit(frugal_monday())
  appease_everyone_on_monday(tab)
  expect tab.texts(css(".verdict")).map(words => words.starts_with("Level"))
    == [true, true, true, false, false]
  held = stages(tab)
  tab.click("Hold the ceremonies")
  tab.click("Stage the day again")
  expect count(tab) == "5 of 7 cards"
  tab.click("Hold the ceremonies")
  tab.click("Send the couriers")
  promised = tab.texts(css("#allowance"))
  tab.click("Prepare the afternoon")
  allowance = count(tab).strip_prefix("0 of ") else panic("a card is rewritten already")
  expect promised == ["The Duchess will pay for {allowance}."]
  expect stages(tab) == held
}

test "a Thursday with five demands is won with 9 cards of 9, and the treaty is signed" {
  set_time_limit(2m)
  tab = open_costly_thursday()
  expect count(tab) == "0 of 9 cards"
  follow_advice(tab)
  expect count(tab) == "9 of 9 cards"
  tab.click("Hold the ceremonies")
  tab.click("Sign the treaty")
  expect tab.is_visible("The Peace of Middling still holds")
}

test "each frugal summit draws its own cards, once, and the choice lasts until Start over" {
  set_time_limit(2m)
  tab = open_tab("/")
  var drawn = Set<List<Text>>()
  for _ in 0..5 {
    tab.click("Begin a frugal summit")
    (cards, opening_count) = (stages(tab), count(tab))
    expect cards.all(names => names.ends_with("Peacocks: nobody"))
    expect any allowance in 4..=15 { opening_count == "0 of {allowance} cards" }
    tab.reload()
    expect stages(tab) == cards and count(tab) == opening_count
    drawn.add(cards)
    tab.click("Start over")
    tab.click("Begin again")
  }

  expect drawn.size == 5
  tab.click("Receive the ambassadors")
  expect count(tab) == "" and tab.is_visible("Early: Lull")
}

test "an ordinary summit says nothing of cards, and one that was saved earlier goes on as such" {
  set_time_limit(2m)
  is_old = each(false, true)
  tab = if is_old { open_save(save_before_frugal_summits) } else { begin() }
  if is_old {
    expect tab.is_visible("Tuesday: the prisoners") and tab.is_visible("Peacocks: Hrimm")
  }

  follow_advice(tab)
  expect tab.count(css(".share")) == 0 and not tab.screen().contains("card")
  tab.click("Hold the ceremonies")
  tab.click("Send the couriers")
  expect tab.is_visible("Prepare the afternoon") and not tab.screen().contains("card")
}

test "on a phone, the count stays in sight with the stage, and the tabs have room for their shares" {
  tab = open_costly_thursday()
  tab.resize(each(320, 390), 700)
  tab.scroll_by(css("#stage"), 0.0, 600.0)
  expect tab.bounding_box(css("h1")).y < 0.0
  expect ["#stage", "#purse"].all(part => 0.0 <= tab.bounding_box(css(part)).y < 350.0)
  expect ["html", "#purse", "[role=tablist]"].all(part => not tab.overflows_horizontally(css(part)))
}
