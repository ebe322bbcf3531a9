// When a section reads occupied, and how that's reported.

import /shunting {
  Railway, at_time, build, clearing, coupled, derailed, entry, impact, readings, run, run_until,
  uncoupled,
}
import /src/events { Event }
import /src/layouts {
  Layout, at, buffer_stop, circle, engine, join, line, loco, plain, points, ramp, turned, van,
  wagon,
}
import /src/physics { Physics }
import /src/stock { Car, Motor, Vehicle, min_wheelbase }
import /src/track { Piece }
import /src/train { Position }
import /src/units { max_speed, mm }

fn short_section() -> Railway { build(line([plain(1000, 0), plain(40, 1), plain(1000, 2)])) }

// Axles

test "an axle occupies a section, and an overhang doesn't" {
  // The wagon's axles are 10 mm and 80 mm from where it starts.
  (start, expected) =
    each((119, [true, false]), (120, [true, true]), (190, [true, true]), (191, [false, true]))

  var railway = build(line([plain(200, 1), plain(200, 2)]))
  if each(true, false) {
    railway.place(at(0, :a, start), [wagon(1)])
  } else {
    railway.place(at(1, :b, 300 - start), [turned(wagon(1))])
  }

  expect [railway.is_occupied(1), railway.is_occupied(2)] == expected
  expect railway.is_occupied(3) fails :no_such_section(3)
}

test "a section is reported occupied at the first axle, and cleared after the last" {
  var railway = build(line([plain(300, 1), plain(10, 2), plain(40, 3), plain(900, 3)]))
  railway.place(at(0, :a, 0), [wagon(2), loco(1, 10)])

  // After the first 100 ms it has gone 5.05 mm, and then it takes 10 ms for each millimeter. Its
  // first axle starts at 180 mm, and its last at 10 mm.
  expect railway.advance(5000) == [
    Event { time: 0, report: :occupied(1) },
    Event { time: 1250, report: :occupied(2) },
    Event { time: 1350, report: :occupied(3) },
    Event { time: 2950, report: :cleared(1) },
    Event { time: 3050, report: :cleared(2) },
  ]

  expect railway.advance(0) == []
}

test "a section that's entered is reported before one that clears in the same millisecond" {
  var railway = build(line([plain(1000, 0), plain(50, 1), plain(1000, 2)]))
  railway.place(at(0, :a, 100), [engine(1, 40)])
  expect run_until(edit railway, 9000)
    == [entry(0, 0), entry(6992, 1), entry(7408, 2), clearing(7408, 0), clearing(7825, 1)]
}

test "the smallest car at the highest speed is seen by the shortest section" {
  var railway = build(line([plain(100), Piece { shape: :plain(1), section: 1 }, plain(900)]))
  motor = Motor { top_speed: max_speed, acceleration: max_speed }
  car = Car { number: 1, length: min_wheelbase + 2, axles: [1, min_wheelbase + 1], mass: 1, motor }
  railway.place(at(0, :a, each(0..5)), [Vehicle { car, throttle: 126 }])
  expect railway.advance(50).map(event => event.report) == [:occupied(1), :cleared(1)]
}

test "a section that two trains share is cleared when the second has left" {
  var railway = build(line([plain(500, 1), plain(2000)]))
  railway.place(at(0, :a, 300), [loco(1, 10)])
  railway.place(at(0, :a, 0), [loco(2, 10)])
  expect railway.advance(6000)
    == [Event { time: 0, report: :occupied(1) }, Event { time: 4950, report: :cleared(1) }]
}

// Cars that touch

test "cars are one row as soon as they're placed touching, and the least gap ends it" {
  gap = each(0, 1)
  var railway = short_section()
  railway.place(at(0, :a, 898), [van(1)])
  railway.place(Position { piece: 1, from: :a, distance: 20 * mm + gap }, [van(2)])
  expect railway.is_occupied(1) == (gap == 0)
  expect run_until(edit railway, 1000).has(entry(0, 1)) == (gap == 0)
}

test "engines that run nose to tail are one row for a section, but derail separately" {
  var railway = short_section()
  railway.place(at(0, :a, 220), [engine(1, 40)])
  railway.place(at(0, :a, 100), [engine(2, 40)])
  expect run_until(edit railway, 14_000)
    == [entry(0, 0), entry(5992, 1), entry(6325, 2), clearing(7408, 0), clearing(7742, 1)]
  expect run_until(edit railway, 16_000)
    == at_time(14_367, [derailed(1, 2, :open_end), impact(2, 1, 120)])
  expect not railway.whereabouts(2).is_derailed
}

test "a row that fills a circle occupies the section where its two ends touch" {
  gap = each(0, 1)
  var railway = build(circle([plain(195, 0), Piece { shape: :plain(5 * mm + gap), section: 1 }]))
  railway.place(at(1, :a, each(0, 2, 5)), [wagon(1), wagon(2)])
  expect railway.is_occupied(1) == (gap == 0)
}

test "a section stays occupied under an uncoupled row that's wedged between two buffer stops" {
  pieces = [buffer_stop(95), ramp(10, 7), buffer_stop(95)]
  var railway = Railway.new(pieces, [join(0, :a, 1, :a), join(1, :b, 2, :a)], Physics.h0())
  railway.set_ramp(1, true)
  railway.place(at(0, :b, 0), [loco(1, -5), loco(2, 5)])
  expect railway.advance(100).map(event => event.report) == [uncoupled(1, 2), :occupied(7)]
}

test "a section stays occupied between uncoupled cars that another keeps from drawing apart" {
  var railway = build(line([plain(200, 0), ramp(40, 1), buffer_stop(222, 2)]))
  railway.place(at(0, :a, 98), [van(1), engine(2)])
  railway.place(at(2, :a, 100), [van(3)])
  for is_raised in [true, false] { railway.set_ramp(1, is_raised) }
  railway.set_throttle(2, 10)
  expect run_until(edit railway, 0)
    == at_time(0, [:occupied(0), :occupied(1), :occupied(2), uncoupled(1, 2)])
  expect run_until(edit railway, 1000) == at_time(1, [coupled(2, 3)]) and railway.is_occupied(1)
}

test "a section stays occupied between uncoupled cars, if one derails without the other" {
  var railway = build(line([plain(500, 0), ramp(40, 1), plain(100, 2)]))
  railway.place(at(0, :a, 100), [van(1), engine(2, 40)])
  expect run_until(edit railway, 2682) == [entry(0, 0), entry(1808, 1), entry(2142, 2)]
  expect run_until(edit railway, 5000) == at_time(2683, [derailed(2, 2, :open_end)])

  for is_raised in [true, false] { railway.set_ramp(1, is_raised) }
  railway.rerail(2)
  expect run(edit railway, 0) == [uncoupled(1, 2)]
  expect run_until(edit railway, 6000) == at_time(5001, [derailed(2, 2, :open_end)])
  expect railway.is_occupied(1) and not railway.whereabouts(1).is_derailed
}

test "a short section reads occupied under a crash, and holds its stored command" {
  pieces = [plain(1000, 0), plain(40, 1), plain(1000, 2), points(200, 200, 1)]
  var railway = build(Layout { pieces, joins: [join(0, :b, 1, :a), join(1, :b, 2, :b)] })
  railway.place(at(0, :a, 500), [engine(1, 70)])
  railway.place(at(2, :a, 500), [engine(2, 70)])
  expect run_until(edit railway, 2254) == [entry(0, 0), entry(0, 2)]
  crash = [impact(1, 2, 420), derailed(1, 1, :impact), derailed(2, 1, :impact), :occupied(1)]
  expect run_until(edit railway, 3000) == at_time(2255, crash)

  railway.store_switch(3, :diverging)
  expect run_until(edit railway, 4000) == [] and railway.is_occupied(1)
  expect readings(railway, 3) == (:diverging, :straight, :straight)

  railway.rerail(1)
  railway.set_throttle(1, -10)
  expect run_until(edit railway, 4001) == [clearing(4001, 1)]
  expect readings(railway, 3) == (none, :diverging, :diverging)
}
