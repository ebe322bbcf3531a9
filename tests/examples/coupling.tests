// How cars couple, how ramps part them, and when they can couple again.

import /shunting {
  Railway, at_time, build, coupled, derailed, entry, impact, run, run_until, uncoupled,
}
import /src/events { Report }
import /src/layouts {
  at, buffer_stop, circle, engine, join, line, loco, plain, ramp, reversing_loop, turned, van,
  wagon,
}
import /src/physics { Physics }
import /src/stock { Car, Motor, Vehicle }
import /src/track { Piece }
import /src/train { Position }
import /src/units { mm_per_s }

// Places two engines with an open coupling between them. The second picks up speed faster.
fn place_uncoupled_engines(edit railway: Railway, start: Position, ramp: Int) {
  railway.set_ramp(ramp, true)
  railway.place(start, [engine(1), engine(2, acceleration: 400)])
  railway.set_ramp(ramp, false)
  expect run(edit railway, 0) == [uncoupled(1, 2)]
}

fn pairs_hit(reports: [Report]) -> List<(Int, Int?)> {
  reports.filter_map(report => {
    :hard_impact(hit) = report else return none
    (hit.car, hit.other)
  })
}

// Coupling

test "cars that meet gently couple, whichever way they were placed, and can then be pulled" {
  // They meet just before a joint in the rails, on it, and just after it.
  meeting = each(299, 300, 301)
  var railway = build(line([plain(300), plain(1000)]))
  railway.place(at(0, :a, 50), [wagon(1), loco(2, 6)])
  if each(true, false) {
    railway.place(if meeting < 300 { at(0, :a, meeting) } else { at(1, :a, meeting - 300) }, [
      wagon(3),
      wagon(4),
    ])
  } else {
    railway.place(at(1, :b, 1100 - meeting), [turned(wagon(4)), turned(wagon(3))])
  }

  expect run(edit railway, 2000) == [coupled(2, 3)]
  railway.set_throttle(2, -6)
  expect run(edit railway, 1000) == []
  expect railway.coupled_cars(each(1, 4)) == [4, 3, 2, 1]
  expect railway.whereabouts(4).speed == -60 * mm_per_s
  expect railway.whereabouts(3).rear == railway.whereabouts(2).front
}

test "a locomotive runs round a reversing loop and picks up its wagons with its other end" {
  var railway = build(reversing_loop(900))
  railway.place(at(0, :b, 600), [wagon(3), wagon(2)])
  railway.place(at(0, :b, 900), [loco(1, 6)])
  expect run(edit railway, 5000) == []
  railway.set_switch(1, :diverging)
  expect run(edit railway, 18_000) == [coupled(1, 2)]
  expect railway.coupled_cars(1) == [3, 2, 1] and railway.coupled_cars(3) == [1, 2, 3]
}

test "an engine that came gently up to a wreck couples to it once that's rerailed" {
  var railway = build(line([plain(1000, 0)]))
  railway.place(at(0, :a, 880), [engine(1, 1)])
  railway.place(at(0, :a, 660), [engine(2, 10)])
  expect run_until(edit railway, 5000) == [entry(0, 0)] + at_time(1, [derailed(1, 0, :open_end)])
  expect railway.whereabouts(2).front == at(0, :a, 880) and railway.whereabouts(2).speed == 0

  railway.set_throttle(1, -10)
  railway.set_throttle(2, 0)
  railway.rerail(1)
  expect run_until(edit railway, 6000) == at_time(5001, [coupled(1, 2)])
  expect railway.whereabouts(1).speed == -15 * mm_per_s
}

// Ramps

test "a ramp opens just the coupling that's over it, and the locomotive leaves those cars behind" {
  var railway = build(line([plain(300), ramp(20), plain(1000)]))
  railway.place(at(0, :a, each(100, 110, 120)), [wagon(4), turned(wagon(3)), wagon(2), loco(1)])
  left_behind = railway.whereabouts(3)
  railway.set_ramp(1, true)
  railway.set_ramp(1, false)
  railway.set_throttle(1, 10)

  expect run(edit railway, 1000) == [uncoupled(3, 2)]
  expect railway.coupled_cars(1) == [1, 2] and railway.coupled_cars(4) == [3, 4]
  expect railway.whereabouts(3) == left_behind
  expect railway.whereabouts(2).speed == 100 * mm_per_s
}

test "a ramp does nothing if it's lowered, or if no coupling is over it" {
  var railway = build(line([plain(300), ramp(20), plain(1000)]))
  railway.place(at(0, :a, each(199, 221)), [wagon(2), loco(1, 10)])
  railway.set_ramp(1, true)
  railway.set_ramp(1, false)
  expect run(edit railway, 3000) == []
  expect railway.set_ramp(each(-1, 0, 3), true) fails :not_a_ramp(_)
}

test "a ramp that's held up opens every coupling that passes, however short it is" {
  var railway = build(line([plain(900), Piece { shape: :ramp(1) }, plain(3000)]))
  railway.set_ramp(1, true)
  railway.place(at(0, :a, 0), [loco(1, 126), wagon(2), wagon(3)])
  expect run(edit railway, 2000) == [uncoupled(2, 3), uncoupled(1, 2)]
}

test "a wagon is uncoupled, pushed on into a siding, and left there" {
  var railway = build(line([plain(300), ramp(20), buffer_stop(300)]))
  railway.place(at(0, :a, 210), [loco(1, 5), wagon(2)])
  railway.set_ramp(1, true)
  railway.set_ramp(1, false)
  expect run(edit railway, 6000) == [uncoupled(1, 2)]

  railway.set_throttle(1, -5)
  expect run(edit railway, 2000) == []
  expect railway.whereabouts(2).front == at(2, :a, 300)

  railway.set_throttle(1, 5)
  expect run(edit railway, 3000) == [coupled(1, 2)]
}

test "cars don't couple over a raised ramp, and aren't placed coupled over one" {
  var railway = build(line([plain(300), ramp(20), plain(1000)]))
  railway.set_ramp(1, true)
  railway.place(at(0, :a, 210), [loco(1, -5), wagon(2)])
  expect run(edit railway, 1000) == [uncoupled(1, 2)]

  railway.set_throttle(1, 5)
  expect run(edit railway, 3000) == []
  expect railway.coupled_cars(1) == [1] and railway.whereabouts(2).speed == 50 * mm_per_s
}

test "two uncoupled locomotives that leave a buffer stop don't pull an uncoupled van off it" {
  var railway = build(line([plain(600), ramp(40), plain(82), ramp(40), buffer_stop(100)]))
  for piece in [1, 3] { railway.set_ramp(piece, true) }
  railway.place(at(0, :a, 500), [engine(1, acceleration: 400), engine(2), van(3)])
  for piece in [1, 3] { railway.set_ramp(piece, false) }
  before = railway.whereabouts(3)

  railway.set_throttle(1, -20)
  railway.set_throttle(2, -10)
  expect run(edit railway, 1000) == [uncoupled(1, 2), uncoupled(2, 3)]
  expect railway.whereabouts(3) == before
  expect [1, 2].map(number => railway.whereabouts(number).speed) == [-60_000, -30_000]
}

// Cars that haven't drawn apart

test "uncoupled locomotives that both press on a buffer stop stay uncoupled, and can back away" {
  var railway = build(line([plain(300), ramp(20), buffer_stop(90)]))
  sluggish = Car { ..loco(1).car, motor: Motor { top_speed: 1260 * mm_per_s, acceleration: 300 } }
  railway.place(at(0, :a, 210), [Vehicle { car: sluggish, throttle: 5 }, loco(2, 5)])
  railway.set_ramp(1, true)
  railway.set_ramp(1, false)
  expect run(edit railway, 1000) == [uncoupled(1, 2)]

  railway.set_throttle(1, -5)
  expect run(edit railway, 1000) == []
  expect railway.whereabouts(1).speed == -50 * mm_per_s
  expect railway.whereabouts(2).front == at(2, :a, 90)
}

test "uncoupled locomotives that both back against a buffer stop stay uncoupled, and at rest" {
  pieces = [buffer_stop(100), ramp(40), plain(1000)]
  physics = Physics { ..Physics.h0(), coupling_speed: each(0, 60 * mm_per_s) }
  var railway = Railway.new(pieces, [join(0, :a, 1, :a), join(1, :b, 2, :a)], physics)
  railway.set_ramp(1, true)
  railway.place(at(0, :b, 0), [engine(1, acceleration: 400), engine(2)])
  railway.set_ramp(1, false)
  before = [railway.whereabouts(1), railway.whereabouts(2)]

  for number in [1, 2] { railway.set_throttle(number, -20) }
  expect run(edit railway, 1000) == [uncoupled(1, 2)]
  expect [railway.whereabouts(1), railway.whereabouts(2)] == before
}

test "uncoupled cars stay uncoupled if another train keeps them from drawing apart" {
  var railway = build(line([plain(100), ramp(40), plain(1000)]))
  place_uncoupled_engines(edit railway, at(0, :a, 0), 1)
  railway.place(at(2, :a, 100), [engine(3)])
  for number in [1, 2] { railway.set_throttle(number, 20) }
  expect run(edit railway, 1000) == [coupled(2, 3)]
}

test "uncoupled cars stay uncoupled if a derailment keeps them from drawing apart" {
  var railway = build(line([plain(200), ramp(40), plain(100)]))
  place_uncoupled_engines(edit railway, at(0, :a, 100), 1)
  railway.set_throttle(2, 20)
  expect run(edit railway, 100) == [derailed(2, 2, :open_end)]

  railway.rerail(2)
  railway.set_throttle(2, -20)
  expect run(edit railway, 1000) == []
  expect railway.whereabouts(1).speed < 0
}

test "cars that fill a circle stay uncoupled, however often they're split and joined" {
  var railway = build(circle([plain(100), ramp(40), plain(80), ramp(20)]))
  place_uncoupled_engines(edit railway, at(0, :a, 0), 1)

  // Their other ends were placed touching.
  railway.set_throttle(2, 1)
  expect run(edit railway, 10) == [coupled(2, 1)]

  railway.set_ramp(3, true)
  railway.set_throttle(2, -1)
  expect run(edit railway, 100) == [uncoupled(1, 2)]
}

test "cars that crashed don't couple once they're rerailed, until they've drawn apart" {
  var railway = build(line([plain(3000)]))
  railway.place(at(0, :a, 0), [loco(1, 41)])
  railway.place(at(0, :a, 500), [wagon(2)])
  expect run(edit railway, 2000)
    == [impact(1, 2, 410), derailed(1, 0, :impact), derailed(2, 0, :impact)]

  for number in [1, 2] { railway.rerail(number) }
  railway.set_throttle(1, 5)
  expect run(edit railway, 1000) == []
  railway.set_throttle(1, -5)
  expect run(edit railway, 1000) == []
  railway.set_throttle(1, 5)
  expect run(edit railway, 2000) == [coupled(1, 2)]
}

test "an engine that runs into a line of vans hits the first one once, even if it's braking" {
  var railway = build(line([plain(5000)]))
  railway.place(at(0, :a, 0), [engine(1, 126)])
  for i in 0..4 { railway.place(at(0, :a, 600 + 122 * i), [van(2 + i)]) }
  expect run(edit railway, 1800) == []

  railway.set_throttle(1, each(126, 0))
  expect pairs_hit(run(edit railway, 1000)) == [(1, 2), (2, 3), (3, 4), (4, 5)]
}

test "cars that fill a circle don't hit each other again, since they can't draw apart" {
  layout = circle([plain(100), ramp(40), plain(100)])
  physics = Physics { ..Physics.h0(), coupling_speed: 0 }
  var railway = Railway.new(layout.pieces, layout.joins, physics)
  place_uncoupled_engines(edit railway, at(0, :a, 0), 1)

  // Their other ends were placed touching.
  railway.set_throttle(2, 20)
  expect pairs_hit(run(edit railway, 100)) == [(2, 1)]

  for throttle in [-20, 20, -20] {
    railway.set_throttle(2, throttle)
    expect run(edit railway, 1000) == []
  }
}
