// Offers, as they're made through the page.
import test_tabs { BrowserTab, css, role, wait }
import ./page_helpers { every_tick, is_waiter_at, open_game, point_to, press_keys, summary, tap_at }
import ./room

with test_tabs

fn advice(tab: BrowserTab) -> Text { tab.texts(css(".advice")).join("") }
fn remarks(tab: BrowserTab) -> List<Text> { tab.texts(css(".remark")) }

const no_table = "You must be beside a table to ask “Anything else?”"

test "a plan shows what an offer brings, and Undo takes it back" {
  tab = open_game()
  press_keys(tab, "d 1 a")
  expect summary(tab) == "2.52 seconds ahead: 1 new request, 0 bites, tips unchanged."
  expect tab.name_of(css(".asks")) == "The Vicar asks for cake, 2.52 seconds ahead"
  expect tab.name_of(css(".offers")) == "You ask “Anything else?”" and tab.count(css(".waits")) == 0
  tab.press("backspace")
  tab.press("z")
  expect summary(tab) == "2.52 seconds ahead: 0 new requests, 0 bites, tips unchanged."
  expect tab.count(css(".offers")) == 0
}

test "the Vicar asks for the cake that's been brought, and then declines" {
  set_time_limit(2m)
  tab = open_game(frame_rate: every_tick)
  press_keys(tab, "d c z 1 a z a")
  expect tab.name_of(css(".declines")) == "Table 1 says “No, thank you”, 4.22 seconds ahead"
  tab.press("d")
  wait(3200ms)
  expect remarks(tab).is_empty()
  for (time, remark) in [
    (20ms, "Ooh, any cake?"),
    (20ms, "+29p"),
    (960ms, "+29p"),
    (20ms, "No, thank you"),
  ] {
    wait(time)
    expect remarks(tab) == [remark]
  }

  expect tab.texts(css(".tips")) == ["£13.79"] and tab.texts(css(".tally dd")) == ["1 of 3"]
}

test "a second offer brings a request only once the quiet seconds are over" {
  set_time_limit(2m)
  tab = open_game()
  press_keys(tab, "d c z 1 a z*23 a")
  expect summary(tab).starts_with("15.22 seconds ahead: 1 new request,")
  tab.press("backspace")
  press_keys(tab, "z a")
  expect summary(tab).starts_with("15.72 seconds ahead: 2 new requests,")
  expect tab.count(css("[data-guest=vicar] .request [data-item=wine]")) == 1
}

test "Juliet and Ravi ask together, by the keys or by a finger" {
  set_time_limit(2m)
  tab = open_game(frame_rate: every_tick)
  tab.click("Friday, 0 stars")
  if each(false, true) {
    tab.tap("Plan")
    tap_at(tab, room.table_center(6))
    tab.tap("Anything else?")
    tab.tap("Go")
  } else {
    press_keys(tab, "d 6 a d")
  }

  wait(980ms)
  expect tab.count(css(".request")) == 0
  wait(20ms)
  expect tab.count(css(".request")) == 2
  expect tab.count(css("[data-guest=juliet] .request [data-item=cake]")) == 1
  expect tab.count(css("[data-guest=ravi] .request [data-item=wine]")) == 1
}

test "an offer at the nursery table adds only Nanny Bell's request" {
  tab = open_game()
  tab.click("Friday, 0 stars")
  press_keys(tab, "d 4 a")
  expect summary(tab).starts_with("2.06 seconds ahead: 4 new requests,")
  expect tab.count(css("[data-guest=nanny] .request [data-item=mustard]")) == 1
  tab.press("backspace")
  tab.press("z")
  expect summary(tab).starts_with("2.06 seconds ahead: 3 new requests,")
  expect tab.count(css("[data-guest=nanny] .request")) == 0
}

test "outside a plan an offer is made at once, and a held A makes just one" {
  set_time_limit(2m)
  tab = open_game(frame_rate: every_tick)
  tab.press("1")
  wait(3s)
  tab.key_down("a")
  wait(480ms)
  tab.key_repeat("a")
  expect tab.count(css(".request")) == 0 and tab.count(css(".offers")) == 1
  wait(20ms)
  expect remarks(tab) == ["Ooh, any cake?"] and tab.count(css(".offers")) == 0
}

test "a new order drops an offer" {
  set_time_limit(2m)
  tab = open_game()
  tab.press("1")
  wait(3s)
  tab.press("a")
  wait(200ms)
  tab.press("m")
  wait(1200ms)
  expect is_waiter_at(tab, room.station(:mustard)) and tab.texts(css(".tally dd")) == ["0 of 3"]
  expect remarks(tab).is_empty()
}

test "an offer to a table that's being passed replaces the rest of the walk" {
  set_time_limit(2m)
  tab = open_game(frame_rate: every_tick)
  press_keys(tab, "d 1 e d")
  wait(2020ms)
  tab.click("Anything else?")
  expect tab.count(css(".path")) == 0
  wait(500ms)
  expect remarks(tab) == ["Ooh, any cake?"]
}

test "away from the tables an offer says why, and neither starts the night nor spoils a bite" {
  set_time_limit(2m)
  tab = open_game(frame_rate: every_tick)
  tab.press("a")
  wait(4s)
  expect advice(tab) == no_table and tab.texts(role(:timer)) == ["1:30"]
  tab.press("e")
  expect advice(tab) != no_table
  wait(6s)
  tab.press("a")
  expect advice(tab) == no_table
  wait(1s)
  expect tab.is_visible("0 of 12 bites")
  wait(20ms)
  expect tab.is_visible("1 of 12 bites")
  wait(2s)
  expect advice(tab).starts_with("Keep still.")
}

test "an offer that's refused leaves a walk and a plan as they were" {
  tab = open_game()
  tab.press("e")
  tab.press("a")
  wait(5200ms)
  expect is_waiter_at(tab, room.supper_seat)
  press_keys(tab, "d 8 e")
  planned = summary(tab)
  tab.press("a")
  expect summary(tab) == planned
  expect advice(tab) == "The plan must end beside a table to ask “Anything else?”"
}

test "A doesn't interrupt a drawing" {
  tab = open_game(has_sound: true)
  tab.press("1")
  wait(3s)
  point_to(tab, room.dish(:soup))
  tab.pointer_down()
  for key in ["a", "escape"] { tab.press(key) }
  wait(1s)
  expect tab.count(css(".request")) == 0
}
