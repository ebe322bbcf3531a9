// Throttles, speeds and running along the track.

import /shunting { Railway, build, run, run_until }
import /src/events { Derailment }
import /src/layouts { at, circle, engine, line, loco, plain, reversing_loop, turned, wagon }
import /src/physics { Physics }
import /src/train { Position }
import /src/units { mm_per_s }

test "only a locomotive takes a throttle setting, and only one that's in range" {
  var railway = build(line([plain(1000)]))
  expect railway.place(at(0, :a, 0), [loco(1, 127)]) fails :bad_throttle(1)
  railway.place(at(0, :a, 0), [loco(1), wagon(2)])
  expect railway.set_throttle(1, each(-126, 126)) succeeds
  expect railway.set_throttle(1, each(-127, 127)) fails :bad_throttle(1)
  expect railway.set_throttle(2, 1) fails :bad_throttle(2)
  expect railway.set_throttle(3, 1) fails :no_such_car(3)
}

test "physics that make no sense are refused" {
  physics =
    each(Physics { ..Physics.h0(), drag: -1 }, Physics { ..Physics.h0(), derailing_speed: 1 })
  expect Railway.new([], [], physics) fails :bad_physics
}

test "a train gathers speed, and every axle follows" {
  var railway = build(line([plain(250), plain(1), plain(1000)]))
  railway.place(at(0, :a, 0), [turned(wagon(2)), loco(1, 10)])
  expect run(edit railway, 1100) == []

  // That's 5.05 mm while it speeds up for 100 ms, and 100 mm in the second after.
  expect railway.whereabouts(1).front == Position { piece: 2, from: :a, distance: 54_050_000 }
  expect railway.whereabouts(2).axles.map(axle => axle.distance) == [124_950_000, 54_950_000]
  expect railway.whereabouts(1).speed == 100 * mm_per_s
  expect railway.whereabouts(2).speed == -100 * mm_per_s
  expect railway.advance(-1) fails :negative_time
}

test "two engines head for the mean of their speeds, at the lower of their accelerations" {
  var railway = build(line([plain(1000, 0)]))
  railway.place(at(0, :a, 100), [engine(1, 40), engine(2, 20, acceleration: 100)])
  for (time, speed) in [(500, 50_000), (899, 89_900), (900, 90_000), (2000, 90_000)] {
    _ = run_until(edit railway, time)
    expect [1, 2].map(number => railway.whereabouts(number).speed) == [speed, speed]
  }

  expect railway.whereabouts(1).rear == Position { piece: 0, from: :a, distance: 239_545_000 }
}

test "a train that backs up as far as it went is exactly where it was" {
  var railway = build(circle([plain(170), plain(3), plain(90)]))
  railway.place(at(0, :a, 20), [turned(wagon(2)), loco(1)])
  before = [railway.whereabouts(1), railway.whereabouts(2)]
  for throttle in [37, 0, -37, 0] {
    railway.set_throttle(1, throttle)
    expect run(edit railway, 2000) == []
  }

  expect [railway.whereabouts(1), railway.whereabouts(2)] == before
}

test "a train can follow another with no gap, and lose no ground" {
  var railway = build(line([plain(150), plain(2000)]))
  for number in each([0, 1], [1, 0]) { railway.place(at(0, :a, 100 * number), [loco(number, 50)]) }
  expect run(edit railway, 2000) == []
  expect railway.whereabouts(1).rear == railway.whereabouts(0).front
}

test "a train that fills a circle runs round it without meeting itself" {
  var railway = build(circle([plain(120), plain(80)]))
  railway.place(at(0, :a, 10), [wagon(2), loco(1, 50)])
  expect run(edit railway, 2000) == [] and railway.whereabouts(2).speed == 500 * mm_per_s
}

// Reversing loops

test "a train comes out of a reversing loop the other way round, if the switch is thrown for it" {
  var railway = build(reversing_loop(900))
  railway.place(at(0, :b, 700), [turned(wagon(3)), wagon(2), loco(1, 20)])
  expect run(edit railway, 2000) == []
  expect railway.set_switch(1, :diverging) fails :switch_locked(1)
  expect run(edit railway, 1000) == []

  if each(true, false) {
    expect run(edit railway, 5000)
      == [:derailed(Derailment { car: 1, piece: 1, cause: :switch_against })]
    return
  }

  railway.set_switch(1, :diverging)
  expect run(edit railway, 5100) == []
  fronts = [1, 2, 3].map(number => railway.whereabouts(number).front)
  expect fronts == [
    Position { piece: 0, from: :a, distance: 490_100_000 },
    Position { piece: 0, from: :a, distance: 390_100_000 },
    Position { piece: 0, from: :b, distance: 809_900_000 },
  ]
}

test "a train that's longer than a reversing loop locks the switch against itself" {
  var railway = build(reversing_loop(250))
  railway.place(at(0, :b, 700), [wagon(3), wagon(2), loco(1, 20)])
  expect run(edit railway, 5000)
    == [:derailed(Derailment { car: 1, piece: 1, cause: :switch_against })]
  expect railway.set_switch(1, :diverging) fails :switch_locked(1)
}
