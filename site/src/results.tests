import test_tabs { BrowserTab, becomes_true, css, role, wait }
import ./geometry { point }
import ./page_helpers { click_at, open_game }

with test_tabs

test "a night spent behind the screen ends with a clean plate and no tips" {
  set_time_limit(2m)
  tab = open_game(has_sound: true)
  click_at(tab, room.supper_table)
  wait(89s)
  expect not tab.is_visible("Closing time, Tuesday")
  wait(2s)
  expect tab.is_visible("Closing time, Tuesday")
    and tab.is_visible("You dined better than they did")
  expect tab.texts(css(".total strong")) == ["£0.00"]
  expect tab.is_visible("You ate 12 of 12 bites") and tab.count(css("figure .morsel")) == 0
  expect tab.texts(css("dialog .met")) == ["★ Clear your plate"]
  tab.click("On to Wednesday")
  expect tab.texts(role(:timer)) == ["1:45"] and tab.count(css(".diner")) == 11
  expect tab.count(css("dialog")) == 0 and tab.count(css(".room .morsel")) == 12
  tab.reload()
  expect tab.is_visible("Tuesday, 1 star")
    and tab.is_visible("Your best: £0.00, and 12 of 12 bites")
}

fn pence_in(tab: BrowserTab, selector: Str) -> List<Int> {
  tab.texts(css(selector))
    .map(text => text.replace("£", "").replace(".", "").to_int() else panic("not money"))
}

test "the receipt, the ledger and the plate agree with a night of mixed fortunes" {
  set_time_limit(2m)
  tab = open_game(has_sound: true)
  click_at(tab, room.supper_table)
  expect becomes_true(30s, () => tab.is_visible("5 of 12 bites"))
  click_at(tab, point(450.0, 400.0))
  wait(80s)
  expect tab.is_visible("You ate 5 of 12 bites") and tab.count(css("figure .morsel")) == 7
  expect tab.texts(css(".supper small")) == ["tepid"]
  tab.click("Diner by diner")

  // The Vicar starts 8 seconds into his 40 of composure, so he frets for the last 58 of the 90.
  expect tab.texts(css("tbody tr", showing: "Vicar")) == ["The Vicar 1 0 0 0 58s £0.00"]

  // Juliet asks twice and gives up once, which takes a pound from her £1.50.
  expect tab.texts(css("tbody tr", showing: "Juliet")) == ["Juliet 7 2 0 1 0s £0.50"]

  // Table 7 is the only one with two diners.
  tips = pence_in(tab, "tbody td:last-child")
  expect pence_in(tab, ".receipt li span:last-child") == tips[..6] + [tips[6] + tips[7], tips[8]]
  expect pence_in(tab, ".total strong") == [tips.sum()] and pence_in(tab, ".tips") == [tips.sum()]

  tab.press("escape")
  expect tab.texts(role(:timer)) == ["1:30"] and tab.texts(css(".tips")) == ["£13.50"]
}

test "Saturday's result offers Saturday again, and no next night" {
  set_time_limit(5m)
  tab = open_game()
  tab.click("Saturday, 0 stars")
  tab.press("e")
  wait(136s)
  expect tab.texts(css(".total strong")) == ["£0.00"] and tab.is_visible("You ate 12 of 12 bites")
  expect tab.is_visible("You dined better than they did")
  expect tab.texts(css("footer button")) == ["Work Saturday again"]
}
