import test_tabs { css, open_tab }
import ./diner { Diner }
import ./helpers { asking }
import ./ticks { tick }

with test_tabs

test "what a diner is fond of can be found out without a mouse" {
  tab = open_tab("/")
  tab.press("p")
  tab.press_in("Who’s in tonight", "enter")
  expect tab.texts(css("tbody tr", showing: "Mabel")) == ["Aunt Mabel mustard 3"]
}

test "the help tells all that hovering over the diners does, on every night" {
  set_time_limit(2m)
  night = Night.all[each(0..Night.all.size)]
  tab = open_tab("/")
  tab.click("{night.title}, 0 stars")
  titles = night.seats().map(seat => tab.name_of(css(".diner[data-guest={seat.guest.name}]")))
  tab.press("p")
  tab.click("Who’s in tonight")
  (names, dishes) =
    (tab.texts(css("tbody td:first-child")), tab.texts(css("tbody td:nth-child(2)")))
  expect List.filled_by(names.size, i => "{names[i]}, who is fond of {dishes[i]}") == titles
}

const vicar = Diner(Night.tuesday.seats()[0])

fn thanks_after(delay: Int) -> Int {
  var diner = asking(vicar)
  diner.serve(delay)
  diner.tip - asking(vicar).tip
}

fn loss_in_a_second_of_fretting() -> Int {
  var diner = vicar
  while diner.mood() != :fretting { diner.pass_tick(0, false) }
  before = diner.tip
  for _ in 0..1000 / tick { diner.pass_tick(0, false) }
  before - diner.tip
}

test "every amount of money in the help is what a diner really gives or takes" {
  var ignored = asking(vicar), waited = 0
  while ignored.request is not none {
    waited += tick
    ignored.pass_tick(waited, true)
  }

  tab = open_tab("/")
  tab.press("p")
  words = tab.texts(css(".rules"))[0].replace(".", "").split(' ').list()
  amounts =
    words.filter(word => word.starts_with("£") or word.strip_suffix("p")?.to_int() is not none)

  // The soonest that anyone is served is the tick after they ask.
  expect amounts == [
    "{loss_in_a_second_of_fretting()}p",
    "{thanks_after(waited)}p",
    "{thanks_after(tick)}p",
    "£{F64(asking(vicar).tip - ignored.tip) / 100.0}",
  ]
}

test "the help explains plans and tonight's ribbon, and lists the keys for a plan" {
  tab = open_tab("/")
  tab.click("Saturday, 0 stars")
  tab.press("p")
  for words in ["Plan stops the clock", "up to 30 seconds", "at most 8 requests"] {
    expect tab.has_text(css(".rules"), words)
  }

  tab.click("Keys")
  for label in ["Plan, or Go", "Wait", "Undo"] { expect tab.has_text(css(".shortcuts"), label) }
}

test "the help explains offers and held waits, and lists the key for an offer" {
  tab = open_tab("/")
  tab.press("p")
  for words in ["Beside a table", "unless a menu hides you", "A speech bubble", "Hold it"] {
    expect tab.has_text(css(".rules"), words)
  }

  tab.click("Keys")
  expect tab.has_text(css(".shortcuts"), "Anything else?")
}
