// Locking a switch, throwing it with a motor, and jamming it.

import /shunting {
  approach, arrival, build, clearing, derailed, entry, junction, readings, run, run_until,
}
import /src/events { Event }
import /src/layouts { Layout, at, line, plain, points, reversing_loop, van, wagon }
import /src/track { End }
import /src/train { Position }
import /src/units { mm }

// Locks

test "a switch is locked by the least overhang, and not by a car that only reaches it" {
  var railway = build(reversing_loop(900))
  railway.place(at(0, :b, 900), [wagon(1)])
  expect railway.set_switch(1, :diverging) succeeds

  railway.place(Position { piece: 2, from: :a, distance: 800 * mm + 1 }, [wagon(2)])
  expect railway.set_switch(1, :straight) fails :switch_locked(1)
  expect railway.set_switch(1, :diverging) succeeds
  expect railway.switch_setting(1) == :diverging
  expect not railway.is_occupied(11)
}

test "a short switch between a car's axles is locked and reads occupied" {
  var railway = build(line([plain(100), points(30, 30, 5), plain(100)]))
  railway.place(at(0, :a, 70), [wagon(1)])
  expect railway.set_switch(1, :diverging) fails :switch_locked(1)
  expect railway.is_occupied(5)
}

test "a switch with a throw time is locked by an overhang, and doesn't start to move" {
  var railway = junction()
  railway.place(at(0, :a, 879), [van(1)])
  expect railway.set_switch(1, :diverging) fails :switch_locked(1)
  expect run(edit railway, 3000) == [] and readings(railway, 1) == (none, :straight, :straight)
}

// Motors

test "a switch arrives one throw time after its command, however often that's repeated" {
  var railway = junction()
  railway.set_switch(1, :diverging)
  expect readings(railway, 1) == (none, :diverging, :between)
  expect run_until(edit railway, 1000) == []
  railway.set_switch(1, :diverging)
  expect run_until(edit railway, 1999) == []
    and readings(railway, 1) == (none, :diverging, :between)
  expect run_until(edit railway, 2000) == [arrival(2000, :diverging)]
  expect readings(railway, 1) == (none, :diverging, :diverging)

  expect run_until(edit railway, 2500) == []
  railway.set_switch(1, :diverging)
  expect run_until(edit railway, 9000) == []
}

test "blades turn back from where they are, and only the setting that they reach is reported" {
  var railway = junction()
  railway.set_switch(1, :diverging)
  expect run_until(edit railway, 500) == []
  railway.set_switch(1, :straight)
  expect run_until(edit railway, 700) == [] and readings(railway, 1) == (none, :straight, :between)

  if each(true, false) {
    expect run_until(edit railway, 9000) == [arrival(1000, :straight)]
    return
  }

  railway.set_switch(1, :diverging)
  expect run_until(edit railway, 9000) == [arrival(2400, :diverging)]
}

test "blades that are turned back before they've moved arrive at once" {
  var railway = junction()
  railway.set_switch(1, :diverging)
  railway.set_switch(1, :straight)
  expect readings(railway, 1) == (none, :straight, :straight)
  expect run_until(edit railway, each(0, 9000)) == [arrival(0, :straight)]
}

test "switches that arrive together are reported lowest first, unless they arrive at once" {
  var railway = build(Layout { pieces: List.filled(3, points(200, 200)), joins: [] })
  for piece in [2, 0, 1] {
    railway.set_throw_time(piece, 10)
    railway.set_switch(piece, :diverging)
  }

  expect run_until(edit railway, 10) == [0, 1, 2].map(piece => arrival(10, :diverging, piece))
  for piece in [2, 0, 1] {
    railway.set_switch(piece, :straight)
    railway.set_switch(piece, :diverging)
  }

  expect run_until(edit railway, 99) == [2, 0, 1].map(piece => arrival(10, :diverging, piece))
}

test "a throw time needs a switch that's at a setting, and has to be in range" {
  var railway = junction()
  expect railway.set_throw_time(1, each(-1, 60_001)) fails :bad_throw_time(1)
  piece = each(-1, 0, 4)
  expect railway.set_throw_time(piece, 2000) fails :not_a_switch(_)
  expect railway.switch_contacts(piece) fails :not_a_switch(_)

  railway.set_switch(1, :diverging)
  expect railway.set_throw_time(1, each(0, 2000)) fails :switch_between(1)
  expect run_until(edit railway, 2000) == [arrival(2000, :diverging)]

  railway.set_throw_time(1, 60_000)
  railway.set_switch(1, :straight)
  expect run_until(edit railway, 62_000) == [arrival(62_000, :straight)]

  railway.set_throw_time(1, 0)
  railway.set_switch(1, :diverging)
  expect readings(railway, 1) == (none, :diverging, :diverging)
    and run_until(edit railway, 63_000) == []
}

// Trains at a switch that moves

test "cars can be placed up to a switch that's between settings, but not over it" {
  var railway = junction()
  railway.set_switch(1, :diverging)
  expect railway.place(at(1, each(:a, :b, :c), each(0, 200)), [van(1)]) fails :bad_position
  (piece, from) = each((0, End.a), (2, End.b), (3, End.b))
  expect railway.place(at(piece, from, 879), [van(1)]) fails :no_room
  expect railway.place(at(piece, from, 878), [van(1)]) succeeds
}

test "a switch that arrives in the millisecond that a train reaches it is just in time" {
  var railway = junction()
  approach(edit railway, 0)
  expect run_until(edit railway, 4700) == [entry(0, 0)]
  railway.set_switch(1, :diverging)
  expect run_until(edit railway, 9000)
    == [arrival(6700, :diverging), entry(6992, 1), clearing(7408, 0), entry(8658, 3)]
}

test "a switch that's a millisecond too late derails the train at its edge, and still arrives" {
  var railway = junction()
  approach(edit railway, 0)
  expect run_until(edit railway, 4701) == [entry(0, 0)]
  railway.set_switch(1, :diverging)
  expect run_until(edit railway, 7000)
    == [Event { time: 6700, report: derailed(60, 1, :switch_between) }, arrival(6701, :diverging)]
  expect railway.whereabouts(60).front == at(0, :a, 1000)

  railway.rerail(60)
  expect run_until(edit railway, 9500) == [entry(7492, 1), clearing(7908, 0), entry(9158, 3)]
}

test "a train derails at any end of a moving switch, even if that's heading for its route" {
  piece = each(0, 2, 3)
  var railway = junction()
  approach(edit railway, piece)
  expect run_until(edit railway, 6000) == [entry(0, piece)]
  railway.set_switch(1, :diverging)
  expect run_until(edit railway, 6600) == []
  railway.set_switch(1, :straight)
  expect run_until(edit railway, 9000)
    == [Event { time: 6700, report: derailed(60, 1, :switch_between) }, arrival(7200, :straight)]
}

test "an arrival is reported before what the trains do in that millisecond" {
  var railway = junction()
  approach(edit railway, 2)
  expect run_until(edit railway, 4700) == [entry(0, 2)]
  railway.set_switch(1, :diverging)
  expect run_until(edit railway, 9000)
    == [arrival(6700, :diverging), Event { time: 6700, report: derailed(60, 1, :switch_against) }]
}

// Jams

test "a switch that's jammed at a setting answers commands, forgets them, and carries trains" {
  var railway = junction()
  railway.set_throw_time(1, each(2000, 0))
  approach(edit railway, 0)
  railway.set_jammed(1, true)
  expect run_until(edit railway, 100) == [entry(0, 0)]
  expect railway.set_switch(1, :diverging) succeeds
  expect readings(railway, 1) == (none, :straight, :straight)

  expect run_until(edit railway, 7400) == [entry(6992, 1)]
  expect railway.set_switch(1, :diverging) fails :switch_locked(1)
  expect railway.set_switch(1, :straight) succeeds
  expect run_until(edit railway, 7500) == [clearing(7408, 0)]
  railway.set_jammed(1, false)
  expect run_until(edit railway, 12_000) == [entry(8658, 2), clearing(9075, 1)]
  expect readings(railway, 1) == (none, :straight, :straight)
}

test "a switch that's jammed between settings stays so, and finishes its throw once it's freed" {
  times = each(1, 2)
  var railway = junction()
  railway.set_switch(1, :diverging)
  expect run_until(edit railway, 500) == []
  for _ in 0..times { railway.set_jammed(1, true) }
  expect run_until(edit railway, 1000) == []
  expect railway.set_switch(1, :straight) succeeds

  expect run_until(edit railway, 2000) == []
    and readings(railway, 1) == (none, :diverging, :between)
  expect railway.set_throw_time(1, 1000) fails :switch_between(1)
  expect railway.place(at(0, :a, 879), [van(1)]) fails :no_room
  expect railway.place(at(0, :a, 878), [van(1)]) succeeds

  expect run_until(edit railway, 3000) == [entry(2000, 0)]
  for _ in 0..times { railway.set_jammed(1, false) }
  expect run_until(edit railway, 9000) == [arrival(4500, :diverging)]
}

test "a switch that's jammed before its blades move can't be turned back, and derails trains" {
  var railway = junction()
  approach(edit railway, 0)
  railway.set_switch(1, :diverging)
  railway.set_jammed(1, true)
  railway.set_switch(1, :straight)
  expect run(edit railway, 7000) == [derailed(60, 1, :switch_between)]
  railway.rerail(60)
  expect run(edit railway, 1000) == [derailed(60, 1, :switch_between)]

  railway.set_jammed(1, false)
  expect run_until(edit railway, 20_000) == [arrival(10_000, :diverging)]
}

test "only a switch can be jammed or freed" {
  var railway = junction()
  expect railway.set_jammed(each(-1, 0, 4), each(true, false)) fails :not_a_switch(_)
}
