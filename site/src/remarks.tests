import test_tabs { BrowserTab, becomes_true, css, wait }
import ./geometry { point }
import ./page_helpers { click_at, every_tick, open_game, press_keys }
import ./svg { translate }

with test_tabs

fn remarks_at(tab: BrowserTab, number: room.TableNumber) -> List<Text> {
  tab.texts(css("[transform='{translate(room.table_center(number))}'] .remark"))
}

test "a diner who's calmed and then asks has only the request written over their table" {
  set_time_limit(2m)
  tab = open_game(has_sound: true)
  click_at(tab, room.supper_table)
  wait(25s)
  click_at(tab, point(465.0, 320.0))
  expect becomes_true(15s, () => tab.is_visible("Waiter! Mustard!"))
  expect remarks_at(tab, 4) == ["Waiter! Mustard!"]
}

test "a diner who gives up says so over their table" {
  set_time_limit(2m)
  tab = open_game()
  tab.press("e")
  wait(34_400ms)
  expect remarks_at(tab, 8) == ["Oh, never mind."]
}

test "the Critic asks in words of their own" {
  set_time_limit(2m)
  tab = open_game(frame_rate: every_tick)
  tab.click("Thursday, 0 stars")
  press_keys(tab, "d 5 a d")
  wait(3140ms)
  expect remarks_at(tab, 5).is_empty()
  wait(20ms)
  expect remarks_at(tab, 5) == ["One expects wine."]
}
