// Trains that leave the rails, and what meets them afterward.

import /shunting { Railway, at_time, build, derailed, impact, run, run_until, uncoupled }
import /src/events { Derailment }
import /src/layouts { at, engine, line, loco, plain, ramp, van, wagon }
import /src/physics { Physics }
import /src/train { Position }
import /src/units { mm_per_s }

test "the leading car derails at an open end, and the train stays until it's rerailed" {
  var railway = build(line([plain(500)]))
  railway.place(at(0, :a, 50), [wagon(2), loco(1, -5)])
  expect run(edit railway, 2000) == [:derailed(Derailment { car: 2, piece: 0, cause: :open_end })]

  railway.set_throttle(1, 5)
  expect run(edit railway, 1000) == []
  expect railway.whereabouts(2).rear == at(0, :a, 0) and railway.whereabouts(1).is_derailed

  railway.rerail(1)
  expect run(edit railway, 1000) == [] and railway.whereabouts(2).speed == 50 * mm_per_s
}

test "uncoupled cars that move as one train derail together, and are rerailed together" {
  var railway = build(line([plain(500, 0), ramp(40, 1), plain(460, 2)]))
  railway.set_ramp(1, true)
  railway.place(at(0, :a, 400), [engine(1, 40), van(2)])
  railway.set_ramp(1, false)
  expect run(edit railway, 0) == [uncoupled(1, 2)]
  expect run(edit railway, 3182) == []
  expect run_until(edit railway, 4000) == at_time(3183, [derailed(2, 2, :open_end)])
  expect [1, 2].all(number => railway.whereabouts(number).is_derailed)

  railway.set_throttle(1, -40)
  railway.rerail(2)
  expect run(edit railway, 1000) == []
  expect not [1, 2].any(number => railway.whereabouts(number).is_derailed)
  expect railway.whereabouts(1).front == Position { piece: 2, from: :a, distance: 241_940_000 }
  expect railway.whereabouts(2).front == at(2, :a, 460)
}

test "a crash derails both trains, and the wreck then stands like a buffer stop" {
  var railway = build(line([plain(1000), plain(1000)]))
  railway.place(at(0, :a, 600), [loco(1, 41)])
  railway.place(at(1, :a, 0), [wagon(2), wagon(3)])
  railway.place(at(1, :b, 0), [loco(4, 20)])
  expect run(edit railway, 9000)
    == [impact(1, 2, 410), derailed(1, 0, :impact), derailed(2, 1, :impact), impact(4, 3, 200)]

  expect railway.whereabouts(2).rear == at(1, :a, 0) and not railway.whereabouts(4).is_derailed
}

test "an engine that hits a wreck derails only if it's faster than the derailing speed" {
  (derailing_speed, reports) = each((120_000, 1), (119_999, 2))
  var railway = Railway.new([plain(1000, 0)], [], Physics { ..Physics.h0(), derailing_speed })
  railway.place(at(0, :a, 880), [engine(1, 1)])
  railway.place(at(0, :a, 100), [engine(2, 40)])
  expect run(edit railway, 1) == [derailed(1, 0, :open_end)]

  possible = [impact(2, 1, 120), derailed(2, 0, :impact)]
  expect run_until(edit railway, 9000) == at_time(5700, possible[..reports])
  expect railway.whereabouts(2).is_derailed == (reports == 2)
}

test "a wagon that's struck doesn't hit a car that it rests on, if that derails first" {
  var railway = build(line([plain(500)]))
  railway.place(at(0, :a, 400), [loco(3)])
  railway.place(at(0, :a, 300), [wagon(2)])
  railway.place(at(0, :a, 0), [loco(1, 20)])
  expect run(edit railway, 1100) == [impact(1, 2, 200)]
  railway.set_throttle(3, 1)
  expect run(edit railway, 1000) == [derailed(3, 0, :open_end)]
}
