// Trains that are held up nose to tail, and cars that can't give way.

import /shunting { at_time, build, coupled, derailed, impact, place_in_each_order, run, run_until }
import /src/events { Impact }
import /src/layouts { at, buffer_stop, engine, line, loco, plain, sharp_loco, van, wagon }
import /src/train { Position }
import /src/units { mm, mm_per_s }

test "a train that follows with no gap runs into one that's stopped, whichever was placed first" {
  var railway = build(line([buffer_stop(500)]))
  for number in each([0, 1], [1, 0]) { railway.place(at(0, :a, 100 * number), [loco(number, 20)]) }
  expect run(edit railway, 3000) == [impact(1, none, 200), impact(0, 1, 200)]
}

test "three engines that run nose to tail into a buffer stop each hit hard" {
  var railway = build(line([buffer_stop(1000)]))
  last = Position { piece: 0, from: :a, distance: each(100 * mm, 99_950_000) }
  place_in_each_order(edit railway, [
    (at(0, :a, 340), engine(1, 40)),
    (at(0, :a, 220), engine(2, 40)),
    (last, engine(3, 40)),
  ])
  expect run_until(edit railway, 6000)
    == at_time(4700, [impact(1, none, 120), impact(2, 1, 120), impact(3, 2, 120)])
}

test "two engines that run nose to tail into a van at a buffer stop each hit hard" {
  var railway = build(line([buffer_stop(1000)]))
  place_in_each_order(edit railway, [
    (at(0, :a, 878), van(1)),
    (at(0, :a, 220), engine(2, 40)),
    (at(0, :a, 100), engine(3, 40)),
  ])
  expect run_until(edit railway, 6000) == at_time(4683, [impact(2, 1, 120), impact(3, 2, 120)])
}

test "a van can't give way through another that's at a buffer stop, but passes the blow on" {
  var railway = build(line([buffer_stop(1000)]))
  railway.place(each(at(0, :a, 878), at(0, :b, 0)), [van(4)])
  place_in_each_order(edit railway, [
    (at(0, :a, 756), van(1)),
    (at(0, :a, 220), engine(2, 40)),
    (at(0, :a, 100), engine(3, 40)),
  ])
  expect run_until(edit railway, 3667) == at_time(3667, [impact(2, 1, 120), impact(3, 2, 120)])
  expect run_until(edit railway, 6000)
    == at_time(3668, [:hard_impact(Impact { car: 1, other: 4, speed: 104_395 })])
}

test "a long queue can't give way at a wreck, unless there's the least gap in it" {
  gap = each(0, 1)
  var railway = build(line([plain(3000)]))
  railway.place(at(0, :a, 0), [engine(9, -40)])
  expect run(edit railway, 1) == [derailed(9, 0, :open_end)]

  // Ten vans reach to 1,340 mm, and the engines come from the other end.
  for i in 0..10 {
    distance = (120 + 122 * i) * mm + if i < 5 { 0 } else { gap }
    railway.place(Position { piece: 0, from: :a, distance }, [van(10 + i)])
  }

  railway.place(at(0, :b, 1120), [engine(1, 40)])
  railway.place(at(0, :b, 1000), [engine(2, 40)])
  expect run_until(edit railway, 3701)
    == at_time(3701, [impact(1, 19, 120), if gap == 0 { impact(2, 1, 120) } else { coupled(2, 1) }])
}

test "a car that only reaches a buffer stop in the millisecond that it's caught can't give way" {
  var railway = build(line([buffer_stop(500)]))

  // In 1,000 ms the one goes exactly 50 mm. The other is then a nanometer short of its 100.
  railway.place(at(0, :a, 350), [sharp_loco(1, 5)])
  railway.place(Position { piece: 0, from: :a, distance: 200 * mm + 1 }, [sharp_loco(2, 10)])
  expect run_until(edit railway, 1000) == at_time(1000, [impact(2, 1, 100)])

  // It was never at rest there, so it has yet to hit the buffer stop itself.
  expect run_until(edit railway, 2000) == at_time(1001, [impact(1, none, 75)])
}

test "a slower train meets one that has just struck a queue, and isn't pulled by it" {
  (throttle, meeting, blow) = each((10, impact(2, 1, 100), 200), (5, coupled(2, 1), 125))
  var railway = build(line([buffer_stop(400)]))
  for i, car in [sharp_loco(2, throttle), sharp_loco(1, 20), wagon(3), wagon(4)] {
    railway.place(at(0, :a, 100 * i), [car])
  }

  // The first impact leaves 1 and 3 with 150 mm/s.
  expect run(edit railway, 1) == [impact(1, 3, 200), meeting]
  expect railway.whereabouts(2).speed == throttle * 10 * mm_per_s
  expect run_until(edit railway, 1000) == at_time(2, [impact(3, 4, blow)])
}

test "a van can't give way if the engine ahead of it derails in the same millisecond" {
  var railway = build(line([plain(1000)]))
  is_placed_first = each(true, false)
  if is_placed_first { railway.place(at(0, :a, 880), [engine(4)]) }
  railway.place(at(0, :a, 758), [van(1)])
  railway.place(at(0, :a, 220), [engine(2, 40)])
  railway.place(at(0, :a, 100), [engine(3, 40)])
  if not is_placed_first { railway.place(at(0, :a, 880), [engine(4)]) }

  expect run_until(edit railway, 3682) == []
  railway.set_throttle(4, 1)
  reports = run(edit railway, 1000)
  expect reports.size == 3
  expect [derailed(4, 0, :open_end), impact(2, 1, 120), impact(3, 2, 120)].all(
    report => reports.has(report)
  )
}
