// One line of advice on whatever matters most at the moment.
import ./diner { Diner }
import ./plan { Plan, Refusal }
import ./room
import ./route { most_waiting }
import ./shift { Shift }
import ./words { seconds }

pub fn planning_advice(plan: Plan) -> Text {
  if plan.refusal is some(refusal) { return explain(refusal) }
  if plan.route.is_full() {
    return "That’s as long as a path can be. Press Go to walk it."
  }

  "Add places and waits, then press Go to walk it."
}

fn explain(refusal: Refusal) -> Text {
  limit = "A plan holds at most {seconds(most_waiting)} of waits"
  match refusal {
    :no_time_to_wait => "{limit}."
    :no_time_to_offer => "{limit}, and offers count too."
    :no_table => "The plan must end beside a table to ask “Anything else?”"
  }
}

pub fn advice(shift: Shift) -> Text {
  if shift.is_over() {
    return "That’s closing time. There’s nothing more to do tonight."
  }

  is_at_supper = room.is_at_supper(shift.waiter.position()) and not shift.supper.is_finished()
  if is_at_supper and not shift.load.has_free_hand() {
    return "You need a free hand to eat. Press something under Hands to set it down."
  }

  if shift.diners.first_where(diner => diner.mood() == :fretting and diner.tip > 0) is some(diner) {
    return "{name_and_table(diner)} is fretting, and the tip is shrinking. Let them see you."
  }

  if is_at_supper and not shift.waiter.is_walking() {
    return "Keep still. One step, and this bite starts over."
  }

  if errand(shift) is some(text) { return text }
  if shift.diners.first_where(diner => diner.mood() == :anxious) is some(diner) {
    return "{name_and_table(diner)} is getting anxious. A glimpse of you will do."
  }

  if shift.supper.is_finished() {
    "The plate is clean. Now look after those tips."
  } else {
    "Nobody needs you. Slip behind the screen and eat."
  }
}

fn errand(shift: Shift) -> Text? {
  waiting = shift.waiting()
  for diner in waiting {
    request = diner.request else continue
    if shift.load.count(request.item) > 0 {
      return "Take the {request.item.name} to table {diner.seat.table_number}. Passing close by is enough."
    }
  }

  first = try waiting.first()
  item = (try first.request).item
  if not shift.load.has_room_for(item) {
    return "There’s no room for the {item.name}. Press something under Hands to set it down."
  }

  "{name_and_table(first)} wants {item.name}. Go by it on the sideboard to pick it up."
}

fn name_and_table(diner: Diner) -> Text {
  "{diner.seat.guest.title} (table {diner.seat.table_number})"
}
