// Presses and drags on the things in the room that stand for somewhere to go.
import test_tabs { BrowserTab, css, wait }
import ./geometry { point }
import ./page_helpers { click_at, is_waiter_at, open_muted_game, position_of, press_keys, summary }
import ./room

with test_tabs

// This is the upper left of the Vicar's bubble on Tuesday, and is just out of his table's reach.
const bubble_corner = point(183.0, 77.0)

// Each frame is one tick, so a test can tell just when something happens.
fn open_exact_game() -> BrowserTab {
  tab = open_muted_game()
  tab.set_frame_rate(50)
  tab
}

fn open_with_cake_for_the_vicar() -> BrowserTab {
  tab = open_exact_game()
  press_keys(tab, "d 1 a c z d")
  wait(5s)
  expect tab.count(css(".tray .dish")) == 1 and is_vicar_waiting(tab)
  tab
}

fn is_vicar_waiting(tab: BrowserTab) -> Bool { tab.count(css("[data-guest=vicar] .request")) == 1 }

test "a press on the upper left of the Vicar's bubble serves him" {
  set_time_limit(2m)
  tab = open_with_cake_for_the_vicar()
  click_at(tab, bubble_corner)
  wait(4s)
  expect not is_vicar_waiting(tab) and tab.count(css(".tray .dish")) == 0
}

test "in a plan, that press shows him served and the tips up" {
  tab = open_muted_game()
  press_keys(tab, "d 1 a c z")
  expect is_vicar_waiting(tab)
  click_at(tab, bubble_corner)
  expect not is_vicar_waiting(tab) and summary(tab).contains("tips up")
}

test "with no bubble there, that press leads just to the spot" {
  set_time_limit(2m)
  tab = open_muted_game()
  click_at(tab, bubble_corner)
  wait(4s)
  expect is_waiter_at(tab, bubble_corner)
  tab.press("a")
  expect tab.has_text(css(".advice"), "You must be beside a table")
}

test "a press on the bubble serves him from just short of his reach" {
  set_time_limit(2m)
  tab = open_with_cake_for_the_vicar()
  for (key, time) in [("up", 1120ms), ("right", 380ms)] {
    tab.key_down(key)
    wait(time)
    tab.key_up(key)
  }

  wait(200ms)
  expect position_of(tab, ".waiter").distance_to(bubble_corner) < 6.0 and is_vicar_waiting(tab)
  click_at(tab, each(bubble_corner, point(195.0, 86.0)))
  wait(400ms)
  expect not is_vicar_waiting(tab) and tab.count(css(".tray .dish")) == 0
}
