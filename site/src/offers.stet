// A proof that to every other table, an offer is just a wait.
import ./diner { Diner }
import ./forecast { after_tick, sent_along }
import ./geometry { Point }
import ./promises { behaves, has_clear_line, keeps_request }
import ./room
import ./route { Route }
import ./shift { Shift }

// Any tick of an offer leaves the diner at `i` exactly as that tick of a wait would.
pub proof fn is_a_wait_elsewhere(shift: Shift, offer: Route, wait: Route, left: Int, i: Int) {
  require offer.position == shift.waiter.position() and offer.ahead.first() == :offer(left)
  require wait.position == shift.waiter.position() and wait.ahead.first() == :wait(left)
  require 0 <= i < shift.diners.size
  require not room.is_at_table(shift.waiter.position(), shift.diners[i].seat.table_number)
  claim identical(
    after_tick(sent_along(shift, offer)).diners[i],
    after_tick(sent_along(shift, wait)).diners[i],
  )

  if shift.is_over() { return }
  (offered, waited) = (after_tick(sent_along(shift, offer)), after_tick(sent_along(shift, wait)))
  line_stays_clear(offered, waited, i)
  line_stays_clear(waited, offered, i)
  rules_leave_no_choice(
    shift.diners[i],
    offered.diners[i],
    waited.diners[i],
    shift.waiter.position(),
    shift.now + 20,
  )
}

proof fn line_stays_clear(one: Shift, other: Shift, i: Int) {
  require one.now == other.now and identical(one.waiter.position(), other.waiter.position())
  require 0 <= i < one.diners.size and one.diners.size == other.diners.size
  require every j, diner in one.diners { identical(diner.seat, other.diners[j].seat) }
  claim if has_clear_line(one.diners[i], one) { has_clear_line(other.diners[i], other) }
}

// With no offer and no serving, all that becomes of a diner follows from whether they see the
// waiter.
proof fn rules_leave_no_choice(before: Diner, one: Diner, other: Diner, waiter: Point, now: Int) {
  require not room.is_at_table(waiter, before.seat.table_number)
  require keeps_request(before, one, waiter, now) and behaves(before, one, now, false)
  require keeps_request(before, other, waiter, now) and behaves(before, other, now, false)
  require one.sees_waiter == other.sees_waiter
  claim identical(one, other)
}
