// One diner's state of mind. Times are in milliseconds, and money is in pence.
import ./gaze { Gaze, Seat }
import ./items { Item }
import ./promises { stake }
import ./ticks { tick }

// A request is withdrawn once it has waited this long.
pub const patience = 30_000

// After a request is served or withdrawn, its diner thinks of nothing else for this long.
const quiet_time = 12_000

// A glimpse of the waiter undoes worry this many times faster than it builds up.
const relief = 160

pub const opening_tip = 150
const thanks = 10
const thanks_for_speed = 20
const withdrawal_cost = 100

// A fretting diner takes a penny off the tip this often.
const fret_interval = 100

pub data Request { item: Item, asked_at: Int }

pub fn Request.time_left(self, now: Int) -> Int { @asked_at + patience - now }
pub fn Request.is_late(self, now: Int) -> Bool { @time_left(now) <= patience / 3 }

pub type Mood = calm | anxious | fretting

pub type Diner {
  pub readonly seat: Seat,
  pub readonly request: Request? = none,
  pub readonly tip: Int,
  pub readonly sees_waiter: Bool = false,
  // These two are how long they've gone without seeing the waiter, and how long they've stared.
  pub readonly worry: Int = 0,
  pub readonly stare: Int = 0,
  pub readonly quiet_until: Int = 0,
  pub readonly asked: Int = 0,
  pub readonly served: Int = 0,
  pub readonly withdrawn: Int = 0,
  pub readonly fretted: Int = 0,
}
  // No request is ever lost: each one was served, was withdrawn, or is still waiting.
  claim @asked == @served + @withdrawn + (if @request is none { 0 } else { 1 })
  // Nobody leaves less than nothing.
  claim @tip >= 0
  // Over a whole night, nobody takes off more than they have cause to, or adds more.
  claim @tip >= stake(@seat.guest) * (150 + 10 * @served - 100 * @withdrawn - @fretted / 100)
  claim @tip <= stake(@seat.guest) * (150 + 30 * @served)
  claim @served >= 0 and @withdrawn >= 0 and @fretted >= 0 and @fretted % tick == 0
  claim @stare >= 0
  claim 0 <= @worry <= @seat.guest.temper.composure

// People sat down at different times, so they don't all begin to fret at once.
pub fn Diner.new(seat: Seat) -> Diner {
  claim result.seat.guest == seat.guest and result.request is none and result.asked == 0
  claim result.stare == 0 and result.mood() == :calm
  claim result.tip == 150 * stake(seat.guest)

  temper = seat.guest.temper
  Diner {
    seat,
    tip: opening_tip * temper.stake,
    worry: Int(seat.guest) % 5 * temper.composure / 10,
  }
}

pub fn Diner.wants(self, item: Item) -> Bool { @request?.item == item }

// Each of these three is from 0 to 1.
pub fn Diner.anxiety(self) -> F64 { F64(@worry) / F64(@seat.guest.temper.composure) }
pub fn Diner.attention(self) -> F64 { min(F64(@stare) / F64(@seat.guest.temper.notice), 1.0) }
pub fn Request.patience_left(self, now: Int) -> F64 { F64(@time_left(now)) / F64(patience) }

pub fn Diner.mood(self) -> Mood {
  composure = @seat.guest.temper.composure
  if @worry == composure {
    :fretting
  } else if @worry * 3 >= composure * 2 {
    :anxious
  } else {
    :calm
  }
}

pub fn Diner.might_ask(self, now: Int) -> Bool { @request is none and now >= @quiet_until }

// Someone who's reading sees nothing, and someone who's anxious cranes their neck to see further.
pub fn Diner.gaze(self, now: Int) -> Gaze? {
  if @seat.is_reading(now) { return none }
  temper = @seat.guest.temper
  reach = temper.reach * (1.0 + 0.25 * @anxiety())
  Gaze { eye: @seat.eye(), facing: @seat.facing(now), spread: temper.spread, reach }
}

// `is_offered` says that an offer has just reached them.
pub fn Diner.pass_tick(edit self, now: Int, sees_waiter: Bool, is_offered: Bool = false) {
  claim identical(@seat, old @seat) and @served == old @served and @sees_waiter == sees_waiter
  claim if old @request is some(request) {
    if now - request.asked_at < patience {
      @request == request and @withdrawn == old @withdrawn
    } else {
      @request is none and @withdrawn == old @withdrawn + 1
    }
  } else {
    @withdrawn == old @withdrawn and (@request is none or sees_waiter or is_offered)
  }

  claim promises.behaves(old self, self, now, is_offered)

  @sees_waiter = sees_waiter
  @update_worry()
  if @request is some(request) {
    if request.time_left(now) <= 0 { @withdraw(now) }
  } else if now >= @quiet_until {
    @think(now, is_offered)
  }
}

fn Diner.update_worry(edit self) {
  change = if @sees_waiter { -relief * tick } else { tick }
  @worry = (@worry + change).clamp(0, @seat.guest.temper.composure)
  if @mood() == :fretting {
    @fretted += tick
    if @fretted % fret_interval == 0 { @tip = @tip_less(1) }
  }
}

// A half-formed thought fades as fast as it came.
fn Diner.think(edit self, now: Int, is_offered: Bool) {
  proved require @request is none

  @stare = if @sees_waiter { @stare + tick } else { max(@stare - tick, 0) }
  if is_offered or (@sees_waiter and @stare >= @seat.guest.temper.notice) {
    @request = Request { item: @seat.guest.wish(@asked), asked_at: now }
    @asked += 1
    @stare = 0
  }
}

fn Diner.withdraw(edit self, now: Int) {
  proved require @request is not none

  @request = none
  @withdrawn += 1
  @quiet_until = now + quiet_time
  @tip = @tip_less(withdrawal_cost)
}

fn Diner.tip_less(self, pence: Size) -> Int { max(@tip - pence * @seat.guest.temper.stake, 0) }

// Hands over what was asked for. The sooner it comes, the more it adds to the tip.
pub fn Diner.serve(edit self, now: Int) {
  require @request is not none
  claim @request is none and @served == old @served + 1 and @withdrawn == old @withdrawn
  claim identical(@seat, old @seat) and @tip > old @tip
  claim promises.behaves(old self, self, now, false)

  request = @request else panic("nothing was asked for")
  time_to_spare = request.time_left(now).clamp(0, patience)
  @tip += (thanks + thanks_for_speed * time_to_spare / patience) * @seat.guest.temper.stake
  @request = none
  @served += 1
  @quiet_until = now + quiet_time
  @worry = 0
}
