import ./geometry { point }
import ./guests { Guest }
import ./sight { Cover, spot }

// A diner, and the clock that they live by.
data Evening { diner: Diner, now: Int = 0 }

fn evening_of(guest: Guest) -> Evening {
  Evening { diner: Diner(Seat { guest, table_number: 1, angle: 180.0 }) }
}

fn Evening.pass(edit self, time: Int, is_seen: Bool) {
  for _ in 0..time / tick {
    @now += tick
    @diner.pass_tick(@now, is_seen)
  }
}

test "half a second of you reminds the Colonel of mustard" {
  var evening = evening_of(:colonel)
  evening.pass(480, true)
  expect evening.diner.request is none
  evening.pass(20, true)
  expect evening.diner.request == Request { item: :mustard, asked_at: 500 }
}

test "glimpses with gaps between them calm a diner, and prompt nothing" {
  var evening = evening_of(:colonel)
  evening.pass(20_000, false)
  expect evening.diner.mood() == :anxious
  for _ in 0..10 {
    evening.pass(400, false)
    evening.pass(300, true)
  }

  expect evening.diner.worry == 0 and evening.diner.asked == 0
}

test "a diner who never sees you frets away 10p a second, down to nothing" {
  var evening = evening_of(:colonel)
  evening.pass(29_980, false)
  expect evening.diner.mood() == :anxious and evening.diner.tip == 150
  evening.pass(5000, false)
  expect evening.diner.mood() == :fretting and evening.diner.tip == 100
  evening.pass(60_000, false)
  expect evening.diner.tip == 0 and evening.diner.asked == 0
}

test "a request is withdrawn after thirty seconds, which costs a pound" {
  var evening = evening_of(:colonel)
  evening.pass(500 + 29_980, true)
  expect evening.diner.wants(:mustard)
  evening.pass(20, true)
  expect evening.diner.request is none and evening.diner.withdrawn == 1 and evening.diner.tip == 50
}

test "quick service earns more, and buys twelve quiet seconds" {
  var evening = evening_of(:colonel)
  evening.pass(500 + 15_000, true)
  evening.diner.serve(evening.now)
  expect evening.diner.tip == 150 + 20
  evening.pass(12_400, true)
  expect evening.diner.request is none
  evening.pass(80, true)
  expect evening.diner.wants(:bread)
  evening.diner.serve(evening.now)
  expect evening.diner.tip == 150 + 20 + 30
}

test "everything counts three times with the Critic" {
  var evening = evening_of(:critic)
  evening.pass(400, true)
  evening.diner.serve(evening.now)
  expect evening.diner.tip == 3 * (150 + 30)
}

test "the Critic frets away 30p a second" {
  var evening = evening_of(:critic)

  // The Critic sits down 6 seconds into 30 of composure.
  evening.pass(23_980, false)
  expect evening.diner.mood() == :anxious and evening.diner.tip == 450
  evening.pass(5000, false)
  expect evening.diner.mood() == :fretting and evening.diner.tip == 300
}

test "the Critic's withdrawal costs three pounds" {
  var evening = evening_of(:critic)
  evening.pass(400 + 30_000, true)
  expect evening.diner.withdrawn == 1 and evening.diner.tip == 150
}

test "a reader sees nothing for half of the time" {
  diner = evening_of(:professor).diner
  blind_seconds = List.filled_by(200, i => diner.gaze(i * 1000)).count(gaze => gaze is none)
  expect 95 <= blind_seconds <= 105
}

test "worry lets a diner see up to a quarter further, from the same chair" {
  var evening = evening_of(:colonel)
  for reach in [320.0, 360.0, 400.0, 400.0] {
    gaze = evening.diner.gaze(evening.now) else panic("he never reads")
    expect gaze.reach == reach and gaze.spread == 25.0 and gaze.eye == evening.diner.seat.eye()
    evening.pass(15_000, false)
  }
}

test "a gaze takes in what's near, in front and uncovered" {
  gaze = Gaze { eye: point(0.0, 0.0), facing: 350.0, spread: 25.0, reach: 200.0 }
  expect gaze.sees(point(199.0, 0.0), []) and not gaze.sees(point(201.0, 0.0), [])
  expect gaze.sees(point(100.0, 26.0), []) and not gaze.sees(point(100.0, 28.0), [])
  expect not gaze.sees(point(-100.0, 0.0), [])
  expect not gaze.sees(point(150.0, 0.0), [Cover.pillar(spot(80, 0), 20)])
}
