// Hard impacts, with other trains and with buffer stops.

import /shunting { Railway, build, coupled, impact, run, uncoupled }
import /src/events { Derailment, Event, Impact, Report }
import /src/layouts { at, buffer_stop, line, loco, plain, ramp, sharp_loco, wagon }
import /src/physics { Physics }
import /src/train { Position }
import /src/units { mm, mm_per_s }

// Between trains

test "after a hard impact the cars are pushed along uncoupled, and roll on when the push ends" {
  var railway = build(line([plain(2000)]))
  railway.place(at(0, :a, 0), [loco(1, 20)])
  railway.place(at(0, :a, 200), [wagon(2)])
  expect run(edit railway, 600) == [impact(1, 2, 200)]
  expect railway.whereabouts(2).speed == 150 * mm_per_s

  expect run(edit railway, 1000) == []
  expect railway.whereabouts(2).rear == railway.whereabouts(1).front
  expect railway.coupled_cars(1) == [1] and railway.coupled_cars(2) == [2]

  // From 200 mm/s, the locomotive stops in 19.9 mm and the wagon in 199.9.
  railway.set_throttle(1, 0)
  expect run(edit railway, 3000) == []
  expect railway.whereabouts(2).rear.distance - railway.whereabouts(1).front.distance == 180 * mm
}

test "the closing speed decides whether two moving trains couple or hit hard" {
  var railway = build(line([plain(9000)]))
  railway.place(at(0, :a, 0), [loco(1, 105)])
  railway.place(at(0, :a, 200), [loco(2, 100)])
  expect run(edit railway, 4000) == [coupled(1, 2)]

  railway = build(line([plain(1000)]))
  railway.place(at(0, :a, 0), [loco(1, 4)])
  railway.place(at(0, :b, 700), [loco(2, 4)])
  expect run(edit railway, 4000) == [impact(2, 1, 80)]
}

// At a buffer stop

test "a buffer stop holds a train, and reports it once if it came too fast" {
  (throttle, reports) = each((6, 0), (7, 1), (40, 1), (41, 2))
  var railway = build(line([buffer_stop(300)]))
  railway.place(at(0, :a, 0), [loco(1, throttle)])

  possible: List<Report> = [
    :hard_impact(Impact { car: 1, other: none, speed: throttle * 10 * mm_per_s }),
    :derailed(Derailment { car: 1, piece: 0, cause: :impact }),
  ]

  expect run(edit railway, 5000) == possible[..reports]
  expect railway.whereabouts(1).front == at(0, :a, 300) and railway.whereabouts(1).speed == 0
}

test "a wagon that's let go just as it reaches a buffer stop still hits it" {
  var railway = build(line([plain(90), ramp(20), buffer_stop(190)]))
  railway.set_ramp(1, true)

  // In 1,000 ms it goes exactly 100 mm.
  railway.place(at(0, :a, 0), [sharp_loco(1, 10), wagon(2)])
  expect run(edit railway, 1000) == [uncoupled(1, 2)]
  railway.set_throttle(1, -10)
  expect run(edit railway, 100) == [:hard_impact(Impact { car: 2, other: none, speed: 99_900 })]
}

test "pressing against a buffer stop is no impact, however strong the motor" {
  var railway = Railway.new([buffer_stop(100)], [], Physics { ..Physics.h0(), coupling_speed: 0 })
  railway.place(at(0, :a, 0), [loco(1, 126)])
  expect run(edit railway, 100) == []
}

test "pressing against a buffer stop is no impact after braking to a stop exactly there" {
  var railway = Railway.new([buffer_stop(101)], [], Physics { ..Physics.h0(), coupling_speed: 0 })
  railway.place(at(0, :a, 0), [loco(1, 1)])
  expect run(edit railway, 100) == []
  railway.set_throttle(1, 0)
  expect run(edit railway, 100) == [] and railway.whereabouts(1).front == at(0, :a, 101)

  railway.set_throttle(1, 126)
  expect run(edit railway, 100) == []
}

test "a wagon that stands against a buffer stop doesn't hit it when it's hit itself" {
  var railway = build(line([buffer_stop(500)]))
  railway.place(at(0, :a, 400), [wagon(2)])
  railway.place(at(0, :a, 0), [loco(1, 20)])
  expect run(edit railway, 3000) == [impact(1, 2, 200)]
}

test "a car that comes gently to a buffer stop doesn't hit it if struck in that millisecond" {
  var railway = build(line([buffer_stop(500)]))

  // In 250 ms the one goes 2.455 mm, and the other 30.1 mm. Each is stopped just short of that.
  railway.place(Position { piece: 0, from: :a, distance: 400 * mm - 2_454_000 }, [loco(2, 1)])
  railway.place(Position { piece: 0, from: :a, distance: 300 * mm - 30_000_000 }, [loco(1, 20)])
  expect railway.advance(1000) == [Event { time: 250, report: impact(1, 2, 200) }]
}

test "a locomotive doesn't hit a buffer stop if it's struck just as it starts away from it" {
  var railway = build(line([buffer_stop(500)]))
  railway.place(at(0, :b, 0), [loco(2)])

  // In 1,000 ms it goes 180.1 mm, which just brings it into touch.
  railway.place(Position { piece: 0, from: :a, distance: 119_900_000 }, [loco(1, 20)])
  expect run(edit railway, 1000) == []
  railway.set_throttle(2, 1)
  expect run(edit railway, 1000) == [impact(2, 1, 201)]
}

test "a locomotive doesn't hit a buffer stop if it's pressed back before it has left it" {
  var railway = build(line([buffer_stop(500)]))
  railway.place(Position { piece: 0, from: :a, distance: 299_900_000 }, [
    sharp_loco(1, 20, mass: 50),
  ])
  railway.place(at(0, :b, 0), [sharp_loco(2, 5)])
  expect run(edit railway, 1000) == [impact(1, 2, 250)]
  expect railway.whereabouts(2).rear == at(0, :b, 0)
}
