import ./src/events { Arrival, Cause, Derailment, Impact, Pair, Report }
import ./src/layouts {
  Layout, at, engine, join, line, loco, plain, points, reversing_loop, van, wagon,
}
import ./src/track { End }
import ./src/units { mm, mm_per_s }

// Setting up

pub fn build(layout: Layout) -> Railway { Railway.new(layout.pieces, layout.joins, Physics.h0()) }

// Piece 0 leads to the toe of a switch (1), which takes 2 s to move. Its straight route leads on to
// piece 2, and its diverging one to piece 3.
pub fn junction() -> Railway {
  pieces = [plain(1000, 0), points(200, 200, 1), plain(1000, 2), plain(1000, 3)]
  joins = [join(0, :b, 1, :a), join(1, :b, 2, :a), join(1, :c, 3, :a)]
  var railway = Railway.new(pieces, joins, Physics.h0())
  railway.set_throw_time(1, 2000)
  railway
}

// Places the sample engine, running toward that switch. Its front would pass onto it at 6,700 ms.
pub fn approach(edit railway: Railway, piece: Int) {
  start = at(piece, if piece == 0 { :a } else { :b }, 100)
  railway.place(start, [engine(60, 40)])
}

// Places three cars one at a time, and runs the test once for each order of doing so.
pub fn place_in_each_order(edit railway: Railway, cars: [(Position, Vehicle)]) {
  for index in each([0, 1, 2], [0, 2, 1], [1, 0, 2], [1, 2, 0], [2, 0, 1], [2, 1, 0]) {
    railway.place(cars[index].0, [cars[index].1])
  }
}

// Running and reading

pub fn now(railway: Railway) -> Int { railway.journal.now }

// Lets time pass, and returns the reports that aren't about sections.
pub fn run(edit railway: Railway, milliseconds: Int) -> List<Report> {
  railway.advance(milliseconds)
    .map(event => event.report)
    .filter(report => report is not :occupied(_) | :cleared(_))
}

// Lets time pass until the clock reads `time`, and returns the events.
pub fn run_until(edit railway: Railway, time: Int) -> List<Event> {
  railway.advance(time - now(railway))
}

// Returns a switch's stored setting, the one that it has or is heading for, and its contacts.
pub fn readings(railway: Railway, piece: Int) -> (Setting?, Setting, Contacts) {
  (railway.stored_setting(piece), railway.switch_setting(piece), railway.switch_contacts(piece))
}

// Reports and events to expect

pub fn coupled(car: Int, other: Int) -> Report { :coupled(Pair { car, other }) }

pub fn uncoupled(car: Int, other: Int) -> Report { :uncoupled(Pair { car, other }) }

// The speed is in mm/s.
pub fn impact(car: Int, other: Int?, speed: Int) -> Report {
  :hard_impact(Impact { car, other, speed: speed * mm_per_s })
}

pub fn derailed(car: Int, piece: Int, cause: Cause) -> Report {
  :derailed(Derailment { car, piece, cause })
}

pub fn at_time(time: Int, reports: [Report]) -> List<Event> {
  reports.map(report => Event { time, report })
}

pub fn entry(time: Int, section: Int) -> Event { Event { time, report: :occupied(section) } }

pub fn clearing(time: Int, section: Int) -> Event { Event { time, report: :cleared(section) } }

pub fn arrival(time: Int, setting: Setting, piece: Int = 1) -> Event {
  Event { time, report: :switch_arrived(Arrival { piece, setting }) }
}

// Switches and sections

test "a switch is locked by the least overhang, and not by a car that only reaches it" {
  var railway = build(reversing_loop(900))
  railway.place(at(0, :b, 900), [wagon(1)])
  expect railway.set_switch(1, :diverging) succeeds

  railway.place(Position { piece: 2, from: :a, distance: 800 * mm + 1 }, [wagon(2)])
  expect railway.set_switch(1, :straight) fails :switch_locked(1)
  expect railway.set_switch(1, :diverging) succeeds
  expect railway.switch_setting(1) == :diverging
  expect not railway.is_occupied(11)
}

test "a short switch between a car's axles is locked and reads occupied" {
  var railway = build(line([plain(100), points(30, 30, 5), plain(100)]))
  railway.place(at(0, :a, 70), [wagon(1)])
  expect railway.set_switch(1, :diverging) fails :switch_locked(1)
  expect railway.is_occupied(5)
}

// Switch motors

test "a switch arrives one throw time after its command, however often that's repeated" {
  var railway = junction()
  railway.set_switch(1, :diverging)
  expect readings(railway, 1) == (none, :diverging, :between)
  expect run_until(edit railway, 1000) == []
  railway.set_switch(1, :diverging)
  expect run_until(edit railway, 1999) == []
    and readings(railway, 1) == (none, :diverging, :between)
  expect run_until(edit railway, 2000) == [arrival(2000, :diverging)]
  expect readings(railway, 1) == (none, :diverging, :diverging)

  expect run_until(edit railway, 2500) == []
  railway.set_switch(1, :diverging)
  expect run_until(edit railway, 9000) == []
}

test "blades turn back from where they are, and only the setting that they reach is reported" {
  var railway = junction()
  railway.set_switch(1, :diverging)
  expect run_until(edit railway, 500) == []
  railway.set_switch(1, :straight)
  expect run_until(edit railway, 700) == [] and readings(railway, 1) == (none, :straight, :between)

  if each(true, false) {
    expect run_until(edit railway, 9000) == [arrival(1000, :straight)]
    return
  }

  railway.set_switch(1, :diverging)
  expect run_until(edit railway, 9000) == [arrival(2400, :diverging)]
}

test "blades that are turned back before they've moved arrive at once" {
  var railway = junction()
  railway.set_switch(1, :diverging)
  railway.set_switch(1, :straight)
  expect readings(railway, 1) == (none, :straight, :straight)
  expect run_until(edit railway, each(0, 9000)) == [arrival(0, :straight)]
}

test "switches that arrive together are reported lowest first, unless they arrive at once" {
  var railway = build(Layout { pieces: List.filled(3, points(200, 200)), joins: [] })
  for piece in [2, 0, 1] {
    railway.set_throw_time(piece, 10)
    railway.set_switch(piece, :diverging)
  }

  expect run_until(edit railway, 10) == [0, 1, 2].map(piece => arrival(10, :diverging, piece))
  for piece in [2, 0, 1] {
    railway.set_switch(piece, :straight)
    railway.set_switch(piece, :diverging)
  }

  expect run_until(edit railway, 99) == [2, 0, 1].map(piece => arrival(10, :diverging, piece))
}

test "a throw time needs a switch that's at a setting, and has to be in range" {
  var railway = junction()
  expect railway.set_throw_time(1, each(-1, 60_001)) fails :bad_throw_time(1)
  piece = each(-1, 0, 4)
  expect railway.set_throw_time(piece, 2000) fails :not_a_switch(_)
  expect railway.switch_contacts(piece) fails :not_a_switch(_)

  railway.set_switch(1, :diverging)
  expect railway.set_throw_time(1, each(0, 2000)) fails :switch_between(1)
  expect run_until(edit railway, 2000) == [arrival(2000, :diverging)]

  railway.set_throw_time(1, 60_000)
  railway.set_switch(1, :straight)
  expect run_until(edit railway, 62_000) == [arrival(62_000, :straight)]

  railway.set_throw_time(1, 0)
  railway.set_switch(1, :diverging)
  expect readings(railway, 1) == (none, :diverging, :diverging)
    and run_until(edit railway, 63_000) == []
}

test "a switch with a throw time is locked by an overhang, and doesn't start to move" {
  var railway = junction()
  railway.place(at(0, :a, 879), [van(1)])
  expect railway.set_switch(1, :diverging) fails :switch_locked(1)
  expect run(edit railway, 3000) == [] and readings(railway, 1) == (none, :straight, :straight)
}

test "cars can be placed up to a switch that's between settings, but not over it" {
  var railway = junction()
  railway.set_switch(1, :diverging)
  expect railway.place(at(1, each(:a, :b, :c), each(0, 200)), [van(1)]) fails :bad_position
  (piece, from) = each((0, End.a), (2, End.b), (3, End.b))
  expect railway.place(at(piece, from, 879), [van(1)]) fails :no_room
  expect railway.place(at(piece, from, 878), [van(1)]) succeeds
}

test "a switch that arrives in the millisecond that a train reaches it is just in time" {
  var railway = junction()
  approach(edit railway, 0)
  expect run_until(edit railway, 4700) == [entry(0, 0)]
  railway.set_switch(1, :diverging)
  expect run_until(edit railway, 9000)
    == [arrival(6700, :diverging), entry(6992, 1), clearing(7408, 0), entry(8658, 3)]
}

test "a switch that's a millisecond too late derails the train at its edge, and still arrives" {
  var railway = junction()
  approach(edit railway, 0)
  expect run_until(edit railway, 4701) == [entry(0, 0)]
  railway.set_switch(1, :diverging)
  expect run_until(edit railway, 7000)
    == [Event { time: 6700, report: derailed(60, 1, :switch_between) }, arrival(6701, :diverging)]
  expect railway.whereabouts(60).front == at(0, :a, 1000)

  railway.rerail(60)
  expect run_until(edit railway, 9500) == [entry(7492, 1), clearing(7908, 0), entry(9158, 3)]
}

test "a train derails at any end of a moving switch, even if that's heading for its route" {
  piece = each(0, 2, 3)
  var railway = junction()
  approach(edit railway, piece)
  expect run_until(edit railway, 6000) == [entry(0, piece)]
  railway.set_switch(1, :diverging)
  expect run_until(edit railway, 6600) == []
  railway.set_switch(1, :straight)
  expect run_until(edit railway, 9000)
    == [Event { time: 6700, report: derailed(60, 1, :switch_between) }, arrival(7200, :straight)]
}

test "an arrival is reported before what the trains do in that millisecond" {
  var railway = junction()
  approach(edit railway, 2)
  expect run_until(edit railway, 4700) == [entry(0, 2)]
  railway.set_switch(1, :diverging)
  expect run_until(edit railway, 9000)
    == [arrival(6700, :diverging), Event { time: 6700, report: derailed(60, 1, :switch_against) }]
}

// Jams

test "a switch that's jammed at a setting answers commands, forgets them, and carries trains" {
  var railway = junction()
  railway.set_throw_time(1, each(2000, 0))
  approach(edit railway, 0)
  railway.set_jammed(1, true)
  expect run_until(edit railway, 100) == [entry(0, 0)]
  expect railway.set_switch(1, :diverging) succeeds
  expect readings(railway, 1) == (none, :straight, :straight)

  expect run_until(edit railway, 7400) == [entry(6992, 1)]
  expect railway.set_switch(1, :diverging) fails :switch_locked(1)
  expect railway.set_switch(1, :straight) succeeds
  expect run_until(edit railway, 7500) == [clearing(7408, 0)]
  railway.set_jammed(1, false)
  expect run_until(edit railway, 12_000) == [entry(8658, 2), clearing(9075, 1)]
  expect readings(railway, 1) == (none, :straight, :straight)
}

test "a switch that's jammed between settings stays so, and finishes its throw once it's freed" {
  times = each(1, 2)
  var railway = junction()
  railway.set_switch(1, :diverging)
  expect run_until(edit railway, 500) == []
  for _ in 0..times { railway.set_jammed(1, true) }
  expect run_until(edit railway, 1000) == []
  expect railway.set_switch(1, :straight) succeeds

  expect run_until(edit railway, 2000) == []
    and readings(railway, 1) == (none, :diverging, :between)
  expect railway.set_throw_time(1, 1000) fails :switch_between(1)
  expect railway.place(at(0, :a, 879), [van(1)]) fails :no_room
  expect railway.place(at(0, :a, 878), [van(1)]) succeeds

  expect run_until(edit railway, 3000) == [entry(2000, 0)]
  for _ in 0..times { railway.set_jammed(1, false) }
  expect run_until(edit railway, 9000) == [arrival(4500, :diverging)]
}

test "a switch that's jammed before its blades have moved can't be turned back, and derails trains" {
  var railway = junction()
  approach(edit railway, 0)
  railway.set_switch(1, :diverging)
  railway.set_jammed(1, true)
  railway.set_switch(1, :straight)
  expect run(edit railway, 7000) == [derailed(60, 1, :switch_between)]
  railway.rerail(60)
  expect run(edit railway, 1000) == [derailed(60, 1, :switch_between)]

  railway.set_jammed(1, false)
  expect run_until(edit railway, 20_000) == [arrival(10_000, :diverging)]
}

test "only a switch can be jammed or freed" {
  var railway = junction()
  expect railway.set_jammed(each(-1, 0, 4), each(true, false)) fails :not_a_switch(_)
}

// Stored commands

// Piece 0 leads to a switch (2), which takes 2 s to move. Section 1 has the switch and 100 mm of
// track at each of its ends: 1 at the toe, 3 on the way to piece 5, and 4 on the way to piece 6.
fn guarded_junction(switch_section: Int? = 1) -> Railway {
  pieces = [
    plain(1000, 0),
    plain(100, 1),
    points(200, 200, switch_section),
    plain(100, 1),
    plain(100, 1),
    plain(1000, 2),
    plain(1000, 3),
  ]
  straight = [join(0, :b, 1, :a), join(1, :b, 2, :a), join(2, :b, 3, :a), join(3, :b, 5, :a)]
  diverging = [join(2, :c, 4, :a), join(4, :b, 6, :a)]
  var railway = Railway.new(pieces, straight[..] + diverging, Physics.h0())
  railway.set_throw_time(2, 2000)
  railway
}

// Returns that layout at 8,000 ms, with the engine in section 1 and diverging just stored.
fn waiting_junction() -> Railway {
  var railway = guarded_junction()
  approach(edit railway, 0)
  expect run_until(edit railway, 8000) == [entry(0, 0), entry(6992, 1), clearing(7408, 0)]
  railway.store_switch(2, :diverging)
  railway
}

test "a command that's stored while the section is clear is carried out at once" {
  var railway = guarded_junction()
  expect run_until(edit railway, 500) == []
  railway.store_switch(2, :diverging)
  expect readings(railway, 2) == (none, :diverging, :between)
  expect run_until(edit railway, 15_000) == [arrival(2500, :diverging, 2)]
}

test "a stored command waits for its section to clear, however often it's repeated" {
  var railway = waiting_junction()
  expect run_until(edit railway, 9000) == []
  railway.store_switch(2, :diverging)

  if each(true, false) {
    expect run_until(edit railway, 15_000)
      == [entry(10_325, 2), clearing(10_742, 1), arrival(12_742, :diverging, 2)]
    return
  }

  expect run_until(edit railway, 10_741) == [entry(10_325, 2)]
  expect readings(railway, 2) == (:diverging, :straight, :straight)
  expect run_until(edit railway, 10_742) == [clearing(10_742, 1)]
  expect readings(railway, 2) == (none, :diverging, :between)
  expect run_until(edit railway, 15_000) == [arrival(12_742, :diverging, 2)]
}

test "a stored command doesn't throw a switch in front of a train that's in its section" {
  var railway = guarded_junction()
  railway.set_throw_time(2, 0)
  approach(edit railway, 0)
  expect run(edit railway, 7100) == [] and not railway.is_covered(2)
  railway.store_switch(2, :diverging)
  expect run_until(edit railway, 10_741) == [clearing(7408, 0), entry(10_325, 2)]
  expect readings(railway, 2) == (:diverging, :straight, :straight)
  expect run_until(edit railway, 10_742) == [clearing(10_742, 1)]
  expect readings(railway, 2) == (none, :diverging, :diverging)
  expect run_until(edit railway, 15_000) == []
}

test "storing or commanding the setting that a switch has cancels its stored command" {
  var railway = waiting_junction()
  expect run_until(edit railway, 9000) == []
  if each(true, false) {
    railway.store_switch(2, :straight)
  } else {
    railway.set_switch(2, :straight)
  }

  expect railway.stored_setting(2) is none
  expect run(edit railway, 6000) == [] and readings(railway, 2) == (none, :straight, :straight)
}

test "an ordinary command cancels the stored one, unless it's refused" {
  var railway = waiting_junction()
  expect run_until(edit railway, 9000) == []
  expect railway.set_switch(2, :diverging) fails :switch_locked(2)
  expect railway.stored_setting(2) == :diverging

  expect run_until(edit railway, 10_300) == []
  railway.set_switch(2, :diverging)
  expect railway.stored_setting(2) is none
  expect run_until(edit railway, 15_000)
    == [entry(10_325, 2), clearing(10_742, 1), arrival(12_300, :diverging, 2)]
}

test "a stored command waits for every car in the section" {
  var railway = guarded_junction()
  approach(edit railway, 0)
  railway.place(at(4, :a, 20), [van(1)])
  expect run(edit railway, 8000) == []
  railway.store_switch(2, :diverging)
  expect run(edit railway, 7000) == []
    and readings(railway, 2) == (:diverging, :straight, :straight)
}

test "a stored command is only lost to a jam that lasts until it's carried out" {
  var railway = guarded_junction()
  approach(edit railway, 0)
  expect run(edit railway, 7900) == []
  railway.set_jammed(2, true)
  expect run_until(edit railway, 8000) == []
  railway.store_switch(2, :diverging)
  expect run_until(edit railway, 10_000) == [] and railway.stored_setting(2) == :diverging

  if each(true, false) {
    railway.set_jammed(2, false)
    expect run_until(edit railway, 15_000)
      == [entry(10_325, 2), clearing(10_742, 1), arrival(12_742, :diverging, 2)]
    return
  }

  expect run(edit railway, 1000) == []
  railway.set_jammed(2, false)
  expect run_until(edit railway, 15_000) == []
    and readings(railway, 2) == (none, :straight, :straight)
}

test "a command can only be stored for a switch that's in a section" {
  var railway = guarded_junction(switch_section: none)
  (piece, setting) = (each(-1, 0, 7), each(Setting.all))
  expect railway.store_switch(piece, setting) fails :not_a_switch(_)
  expect railway.stored_setting(piece) fails :not_a_switch(_)
  expect railway.store_switch(2, setting) fails :no_section(2)
  expect run_until(edit railway, 15_000) == []
    and readings(railway, 2) == (none, :straight, :straight)
}

test "a stored command also waits for an overhang, even if the switch is jammed" {
  is_jammed = each(true, false)
  var railway = junction()
  railway.set_jammed(1, is_jammed)
  approach(edit railway, 0)

  // The engine's front is over the switch from 6,700 ms, and its rear until 9,367.
  expect run(edit railway, each(6700, 8000, 9100)) == []
  railway.store_switch(1, :diverging)
  expect run(edit railway, 9366 - now(railway)) == []
  expect not railway.is_occupied(1) and railway.is_covered(1)
  expect readings(railway, 1) == (:diverging, :straight, :straight)

  railway.set_jammed(1, false)
  expect run_until(edit railway, 15_000) == [arrival(11_367, :diverging)]
}

test "a stored command waits on if its section is occupied again before an overhang has gone" {
  var railway = build(line([plain(1000, 0), points(200, 200, 1), plain(1000, 2), plain(500, 1)]))
  approach(edit railway, 0)
  expect run(edit railway, 8000) == []
  railway.store_switch(1, :diverging)
  expect run_until(edit railway, 9100) == [entry(8658, 2), clearing(9075, 1)]

  railway.place(at(3, :a, 300), [van(1)])
  expect run_until(edit railway, 12_000) == [entry(9100, 1)] and not railway.is_covered(1)
  expect readings(railway, 1) == (:diverging, :straight, :straight)
}

// A loco is about to leave section 1, in which switches 2 and 3 take 100 ms to move. The section
// clears at 205 ms.
fn section_about_to_clear() -> Railway {
  pieces = [plain(100, 1), plain(9000, 0), points(200, 200, 1), points(200, 200, 1)]
  var railway = build(Layout { pieces, joins: [join(0, :b, 1, :a)] })
  for piece in [2, 3] { railway.set_throw_time(piece, 100) }
  railway.place(at(0, :a, 88), [loco(1, 1)])
  expect run(edit railway, 0) == []
  railway
}

test "switches that are released together take the throw time that they have by then" {
  var railway = section_about_to_clear()
  for piece in [3, 2] {
    railway.store_switch(piece, :diverging)
    railway.set_throw_time(piece, 50)
  }

  expect run_until(edit railway, 999)
    == [clearing(205, 1), arrival(255, :diverging, 2), arrival(255, :diverging, 3)]
}

test "a stored command turns back blades that are still moving" {
  var railway = section_about_to_clear()
  expect run_until(edit railway, 175) == []
  railway.set_switch(2, :diverging)
  railway.store_switch(2, :straight)
  expect readings(railway, 2) == (:straight, :diverging, :between)
  expect run_until(edit railway, 999) == [clearing(205, 1), arrival(235, :straight, 2)]
}

test "blades that arrive as the section clears are reported before they're sent back" {
  var railway = section_about_to_clear()
  expect run_until(edit railway, 105) == []
  railway.set_switch(2, :diverging)
  railway.store_switch(2, :straight)
  expect run_until(edit railway, 999)
    == [arrival(205, :diverging, 2), clearing(205, 1), arrival(305, :straight, 2)]
}

test "a command that's carried out at once can bring an arrival at once" {
  var railway = junction()
  for setting in [Setting.diverging, :straight] { railway.store_switch(1, setting) }
  expect run_until(edit railway, 9000) == [arrival(0, :straight)]
}

test "a command that a jammed switch ignores still cancels the stored one" {
  var railway = section_about_to_clear()
  railway.store_switch(2, :diverging)
  railway.set_jammed(2, true)
  railway.set_switch(2, each(Setting.all))
  expect readings(railway, 2) == (none, :straight, :straight)
  railway.set_jammed(2, false)
  expect run_until(edit railway, 999) == [clearing(205, 1)]
}
