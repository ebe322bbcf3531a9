// Commands that wait until the train has gone.

import /shunting {
  Railway, approach, arrival, build, clearing, entry, junction, now, readings, run, run_until,
}
import /src/layouts { Layout, at, join, line, loco, plain, points, van }
import /src/physics { Physics }
import /src/switches { Setting }

// Piece 0 leads to a switch (2), which takes 2 s to move. Section 1 has the switch and 100 mm of
// track at each of its ends: 1 at the toe, 3 on the way to piece 5, and 4 on the way to piece 6.
fn guarded_junction(switch_section: Int? = 1) -> Railway {
  pieces = [
    plain(1000, 0),
    plain(100, 1),
    points(200, 200, switch_section),
    plain(100, 1),
    plain(100, 1),
    plain(1000, 2),
    plain(1000, 3),
  ]
  straight = [join(0, :b, 1, :a), join(1, :b, 2, :a), join(2, :b, 3, :a), join(3, :b, 5, :a)]
  diverging = [join(2, :c, 4, :a), join(4, :b, 6, :a)]
  var railway = Railway.new(pieces, straight[..] + diverging, Physics.h0())
  railway.set_throw_time(2, 2000)
  railway
}

// Returns that layout at 8,000 ms, with the engine in section 1 and diverging just stored.
fn waiting_junction() -> Railway {
  var railway = guarded_junction()
  approach(edit railway, 0)
  expect run_until(edit railway, 8000) == [entry(0, 0), entry(6992, 1), clearing(7408, 0)]
  railway.store_switch(2, :diverging)
  railway
}

// A loco is about to leave section 1, in which switches 2 and 3 take 100 ms to move. The section
// clears at 205 ms.
fn section_about_to_clear() -> Railway {
  pieces = [plain(100, 1), plain(9000, 0), points(200, 200, 1), points(200, 200, 1)]
  var railway = build(Layout { pieces, joins: [join(0, :b, 1, :a)] })
  for piece in [2, 3] { railway.set_throw_time(piece, 100) }
  railway.place(at(0, :a, 88), [loco(1, 1)])
  expect run(edit railway, 0) == []
  railway
}

// Storing

test "a command can only be stored for a switch that's in a section" {
  var railway = guarded_junction(switch_section: none)
  (piece, setting) = (each(-1, 0, 7), each(Setting.all))
  expect railway.store_switch(piece, setting) fails :not_a_switch(_)
  expect railway.stored_setting(piece) fails :not_a_switch(_)
  expect railway.store_switch(2, setting) fails :no_section(2)
  expect run_until(edit railway, 15_000) == []
    and readings(railway, 2) == (none, :straight, :straight)
}

test "a command that's stored while the section is clear is carried out at once" {
  var railway = guarded_junction()
  expect run_until(edit railway, 500) == []
  railway.store_switch(2, :diverging)
  expect readings(railway, 2) == (none, :diverging, :between)
  expect run_until(edit railway, 15_000) == [arrival(2500, :diverging, 2)]
}

test "a command that's carried out at once can bring an arrival at once" {
  var railway = junction()
  for setting in [Setting.diverging, :straight] { railway.store_switch(1, setting) }
  expect run_until(edit railway, 9000) == [arrival(0, :straight)]
}

// Waiting

test "a stored command waits for its section to clear, however often it's repeated" {
  var railway = waiting_junction()
  expect run_until(edit railway, 9000) == []
  railway.store_switch(2, :diverging)

  if each(true, false) {
    expect run_until(edit railway, 15_000)
      == [entry(10_325, 2), clearing(10_742, 1), arrival(12_742, :diverging, 2)]
    return
  }

  expect run_until(edit railway, 10_741) == [entry(10_325, 2)]
  expect readings(railway, 2) == (:diverging, :straight, :straight)
  expect run_until(edit railway, 10_742) == [clearing(10_742, 1)]
  expect readings(railway, 2) == (none, :diverging, :between)
  expect run_until(edit railway, 15_000) == [arrival(12_742, :diverging, 2)]
}

test "a stored command doesn't throw a switch in front of a train that's in its section" {
  var railway = guarded_junction()
  railway.set_throw_time(2, 0)
  approach(edit railway, 0)
  expect run(edit railway, 7100) == [] and not railway.is_covered(2)
  railway.store_switch(2, :diverging)
  expect run_until(edit railway, 10_741) == [clearing(7408, 0), entry(10_325, 2)]
  expect readings(railway, 2) == (:diverging, :straight, :straight)
  expect run_until(edit railway, 10_742) == [clearing(10_742, 1)]
  expect readings(railway, 2) == (none, :diverging, :diverging)
  expect run_until(edit railway, 15_000) == []
}

test "a stored command waits for every car in the section" {
  var railway = guarded_junction()
  approach(edit railway, 0)
  railway.place(at(4, :a, 20), [van(1)])
  expect run(edit railway, 8000) == []
  railway.store_switch(2, :diverging)
  expect run(edit railway, 7000) == []
    and readings(railway, 2) == (:diverging, :straight, :straight)
}

test "a stored command also waits for an overhang, even if the switch is jammed" {
  is_jammed = each(true, false)
  var railway = junction()
  railway.set_jammed(1, is_jammed)
  approach(edit railway, 0)

  // The engine's front is over the switch from 6,700 ms, and its rear until 9,367.
  expect run(edit railway, each(6700, 8000, 9100)) == []
  railway.store_switch(1, :diverging)
  expect run(edit railway, 9366 - now(railway)) == []
  expect not railway.is_occupied(1) and railway.is_covered(1)
  expect readings(railway, 1) == (:diverging, :straight, :straight)

  railway.set_jammed(1, false)
  expect run_until(edit railway, 15_000) == [arrival(11_367, :diverging)]
}

test "a stored command waits on if its section is occupied again before an overhang has gone" {
  var railway = build(line([plain(1000, 0), points(200, 200, 1), plain(1000, 2), plain(500, 1)]))
  approach(edit railway, 0)
  expect run(edit railway, 8000) == []
  railway.store_switch(1, :diverging)
  expect run_until(edit railway, 9100) == [entry(8658, 2), clearing(9075, 1)]

  railway.place(at(3, :a, 300), [van(1)])
  expect run_until(edit railway, 12_000) == [entry(9100, 1)] and not railway.is_covered(1)
  expect readings(railway, 1) == (:diverging, :straight, :straight)
}

// Cancelling

test "storing or commanding the setting that a switch has cancels its stored command" {
  var railway = waiting_junction()
  expect run_until(edit railway, 9000) == []
  if each(true, false) {
    railway.store_switch(2, :straight)
  } else {
    railway.set_switch(2, :straight)
  }

  expect railway.stored_setting(2) is none
  expect run(edit railway, 6000) == [] and readings(railway, 2) == (none, :straight, :straight)
}

test "an ordinary command cancels the stored one, unless it's refused" {
  var railway = waiting_junction()
  expect run_until(edit railway, 9000) == []
  expect railway.set_switch(2, :diverging) fails :switch_locked(2)
  expect railway.stored_setting(2) == :diverging

  expect run_until(edit railway, 10_300) == []
  railway.set_switch(2, :diverging)
  expect railway.stored_setting(2) is none
  expect run_until(edit railway, 15_000)
    == [entry(10_325, 2), clearing(10_742, 1), arrival(12_300, :diverging, 2)]
}

test "a command that a jammed switch ignores still cancels the stored one" {
  var railway = section_about_to_clear()
  railway.store_switch(2, :diverging)
  railway.set_jammed(2, true)
  railway.set_switch(2, each(Setting.all))
  expect readings(railway, 2) == (none, :straight, :straight)
  railway.set_jammed(2, false)
  expect run_until(edit railway, 999) == [clearing(205, 1)]
}

// Carrying out

test "a stored command is only lost to a jam that lasts until it's carried out" {
  var railway = guarded_junction()
  approach(edit railway, 0)
  expect run(edit railway, 7900) == []
  railway.set_jammed(2, true)
  expect run_until(edit railway, 8000) == []
  railway.store_switch(2, :diverging)
  expect run_until(edit railway, 10_000) == [] and railway.stored_setting(2) == :diverging

  if each(true, false) {
    railway.set_jammed(2, false)
    expect run_until(edit railway, 15_000)
      == [entry(10_325, 2), clearing(10_742, 1), arrival(12_742, :diverging, 2)]
    return
  }

  expect run(edit railway, 1000) == []
  railway.set_jammed(2, false)
  expect run_until(edit railway, 15_000) == []
    and readings(railway, 2) == (none, :straight, :straight)
}

test "switches that are released together take the throw time that they have by then" {
  var railway = section_about_to_clear()
  for piece in [3, 2] {
    railway.store_switch(piece, :diverging)
    railway.set_throw_time(piece, 50)
  }

  expect run_until(edit railway, 999)
    == [clearing(205, 1), arrival(255, :diverging, 2), arrival(255, :diverging, 3)]
}

test "a stored command turns back blades that are still moving" {
  var railway = section_about_to_clear()
  expect run_until(edit railway, 175) == []
  railway.set_switch(2, :diverging)
  railway.store_switch(2, :straight)
  expect readings(railway, 2) == (:straight, :diverging, :between)
  expect run_until(edit railway, 999) == [clearing(205, 1), arrival(235, :straight, 2)]
}

test "blades that arrive as the section clears are reported before they're sent back" {
  var railway = section_about_to_clear()
  expect run_until(edit railway, 105) == []
  railway.set_switch(2, :diverging)
  railway.store_switch(2, :straight)
  expect run_until(edit railway, 999)
    == [arrival(205, :diverging, 2), clearing(205, 1), arrival(305, :straight, 2)]
}
