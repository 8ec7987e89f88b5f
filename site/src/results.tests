import test_tabs { BrowserTab, becomes_true, css, role, wait }
import ./geometry { point }
import ./page_helpers { click_at, open_game, press_keys, time_ahead }
import ./robot

with test_tabs

test "a night spent behind the screen ends with a clean plate and no tips" {
  set_time_limit(2m)
  tab = open_game(has_sound: true)
  click_at(tab, room.supper_table)
  wait(89s)
  expect not tab.is_visible("Closing time, Tuesday")
  wait(2s)
  expect tab.is_visible("Closing time, Tuesday")
    and tab.is_visible("You dined better than they did")
  expect tab.texts(css(".total strong")) == ["£0.00"]
  expect tab.is_visible("You ate 12 of 12 bites") and tab.count(css("figure .morsel")) == 0
  expect tab.texts(css("dialog .met")) == ["★ Clear your plate"]
  tab.click("On to Wednesday")
  expect tab.texts(role(:timer)) == ["1:45"] and tab.count(css(".diner")) == 11
  expect tab.count(css("dialog")) == 0 and tab.count(css(".room .morsel")) == 12
  tab.reload()
  expect tab.is_visible("Tuesday, 1 star")
    and tab.is_visible("Your best: £0.00, and 12 of 12 bites")
}

fn pence_in(tab: BrowserTab, selector: Str) -> List<Int> {
  tab.texts(css(selector))
    .map(text => text.replace("£", "").replace(".", "").to_int() else panic("not money"))
}

test "the receipt, the ledger and the plate agree with a night of mixed fortunes" {
  set_time_limit(2m)
  tab = open_game(has_sound: true)
  click_at(tab, room.supper_table)
  expect becomes_true(30s, () => tab.is_visible("5 of 12 bites"))
  click_at(tab, point(450.0, 400.0))
  wait(80s)
  expect tab.is_visible("You ate 5 of 12 bites") and tab.count(css("figure .morsel")) == 7
  expect tab.texts(css(".supper small")) == ["tepid"]
  tab.click("Diner by diner")

  // The Vicar starts 8 seconds into his 40 of composure, so he frets for the last 58 of the 90.
  expect tab.texts(css("tbody tr", showing: "Vicar")) == ["The Vicar 1 0 0 0 58s £0.00"]

  // Juliet asks twice and gives up once, which takes a pound from her £1.50.
  expect tab.texts(css("tbody tr", showing: "Juliet")) == ["Juliet 7 2 0 1 0s £0.50"]

  // Table 7 is the only one with two diners.
  tips = pence_in(tab, "tbody td:last-child")
  expect pence_in(tab, ".receipt li span:last-child") == tips[..6] + [tips[6] + tips[7], tips[8]]
  expect pence_in(tab, ".total strong") == [tips.sum()] and pence_in(tab, ".tips") == [tips.sum()]

  tab.press("escape")
  expect tab.texts(role(:timer)) == ["1:30"] and tab.texts(css(".tips")) == ["£13.50"]
}

test "two tabs that work different nights at once both keep their results, and an older one" {
  set_time_limit(4m)
  first = open_game(has_sound: true)
  first.store(:local, "records", `{"outcomes":[{"night":"friday","tips":2200,"bites":12}]}`)
  second = open_game(has_sound: true)
  second.click("Wednesday, 0 stars")
  for tab in [first, second] { tab.press("e") }
  wait(106s)
  expect first.is_visible("Closing time, Tuesday") and second.is_visible("Closing time, Wednesday")
  first.reload()
  expect first.texts(css(".week small")) == ["★☆☆", "★☆☆", "☆☆☆", "★★★", "☆☆☆"]
}

test "a star for the tips and a star for the plate are both kept, though won on different tries" {
  set_time_limit(2m)
  tab = open_game(has_sound: true)
  tab.store(:local, "records", `{"outcomes":[{"night":"tuesday","tips":950,"bites":3}]}`)
  tab.press("e")
  wait(91s)
  expect tab.texts(css("dialog .met")) == ["★ Clear your plate"]
  tab.reload()
  tab.click(css(".week button", showing: "Tue"))
  expect tab.texts(css(".met")) == ["★ Clear your plate", "★ End with £9.00 in tips"]
  expect tab.is_visible("Tuesday, 2 stars")
  expect tab.texts(css(".best")) == ["Your best: £9.50, and 3 of 12 bites"]
}

test "a quiet try wins the ribbon though it isn't the best, and a later one doesn't lose it" {
  set_time_limit(4m)
  tab = open_game()
  tab.store(:local, "records", `{"outcomes":[{"night":"tuesday","tips":1420,"bites":12}]}`)
  for keys in robot.sneaking_plans(:tuesday) {
    press_keys(tab, "d {keys}")
    time = time_ahead(tab)
    tab.press("d")
    wait(time)
  }

  // Meanwhile another tab wins Friday's.
  tab.store(:local, "ribbons", `{"nights":["friday"]}`, is_heard: false)
  wait(40s)
  expect tab.is_visible("Fed, paid and barely noticed") and tab.count(css("dialog .met")) == 2
  expect tab.is_visible(role(:img, "Ribbon won:"))
    and tab.is_visible("They made 2 requests tonight.")
  tab.click("Work Tuesday again")
  tab.press("4")
  wait(91s)
  expect tab.is_visible(role(:img, "Ribbon to win:"))
    and not tab.has_text(css("dialog"), "barely noticed")
  expect tab.count(css(".tally.over")) == 1 and tab.has_text(css(".advice"), "closing time")
  tab.reload()
  tab.click("Tuesday, 3 stars and the ribbon")
  expect tab.is_visible(role(:img, "Ribbon won:"))
    and tab.is_visible("Friday, 0 stars and the ribbon")
  expect tab.texts(css(".best")) == ["Your best: £14.20, and 12 of 12 bites"]
}
