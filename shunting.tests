import ./src/events { Arrival, Cause, Derailment, Impact, Pair, Report }
import ./src/layouts {
  Layout, at, buffer_stop, engine, join, line, loco, plain, points, ramp, reversing_loop,
  sharp_loco, van, wagon,
}
import ./src/track { End }
import ./src/units { mm, mm_per_s }

// Setting up

pub fn build(layout: Layout) -> Railway { Railway.new(layout.pieces, layout.joins, Physics.h0()) }

// Piece 0 leads to the toe of a switch (1), which takes 2 s to move. Its straight route leads on to
// piece 2, and its diverging one to piece 3.
pub fn junction() -> Railway {
  pieces = [plain(1000, 0), points(200, 200, 1), plain(1000, 2), plain(1000, 3)]
  joins = [join(0, :b, 1, :a), join(1, :b, 2, :a), join(1, :c, 3, :a)]
  var railway = Railway.new(pieces, joins, Physics.h0())
  railway.set_throw_time(1, 2000)
  railway
}

// Places the sample engine, running toward that switch. Its front would pass onto it at 6,700 ms.
pub fn approach(edit railway: Railway, piece: Int) {
  start = at(piece, if piece == 0 { :a } else { :b }, 100)
  railway.place(start, [engine(60, 40)])
}

// Places three cars one at a time, and runs the test once for each order of doing so.
pub fn place_in_each_order(edit railway: Railway, cars: [(Position, Vehicle)]) {
  for index in each([0, 1, 2], [0, 2, 1], [1, 0, 2], [1, 2, 0], [2, 0, 1], [2, 1, 0]) {
    railway.place(cars[index].0, [cars[index].1])
  }
}

// Running and reading

pub fn now(railway: Railway) -> Int { railway.journal.now }

// Lets time pass, and returns the reports that aren't about sections.
pub fn run(edit railway: Railway, milliseconds: Int) -> List<Report> {
  railway.advance(milliseconds)
    .map(event => event.report)
    .filter(report => report is not :occupied(_) | :cleared(_))
}

// Lets time pass until the clock reads `time`, and returns the events.
pub fn run_until(edit railway: Railway, time: Int) -> List<Event> {
  railway.advance(time - now(railway))
}

// Returns a switch's stored setting, the one that it has or is heading for, and its contacts.
pub fn readings(railway: Railway, piece: Int) -> (Setting?, Setting, Contacts) {
  (railway.stored_setting(piece), railway.switch_setting(piece), railway.switch_contacts(piece))
}

// Reports and events to expect

pub fn coupled(car: Int, other: Int) -> Report { :coupled(Pair { car, other }) }

pub fn uncoupled(car: Int, other: Int) -> Report { :uncoupled(Pair { car, other }) }

// The speed is in mm/s.
pub fn impact(car: Int, other: Int?, speed: Int) -> Report {
  :hard_impact(Impact { car, other, speed: speed * mm_per_s })
}

pub fn derailed(car: Int, piece: Int, cause: Cause) -> Report {
  :derailed(Derailment { car, piece, cause })
}

pub fn at_time(time: Int, reports: [Report]) -> List<Event> {
  reports.map(report => Event { time, report })
}

pub fn entry(time: Int, section: Int) -> Event { Event { time, report: :occupied(section) } }

pub fn clearing(time: Int, section: Int) -> Event { Event { time, report: :cleared(section) } }

pub fn arrival(time: Int, setting: Setting, piece: Int = 1) -> Event {
  Event { time, report: :switch_arrived(Arrival { piece, setting }) }
}

// Switches and sections

test "a switch is locked by the least overhang, and not by a car that only reaches it" {
  var railway = build(reversing_loop(900))
  railway.place(at(0, :b, 900), [wagon(1)])
  expect railway.set_switch(1, :diverging) succeeds

  railway.place(Position { piece: 2, from: :a, distance: 800 * mm + 1 }, [wagon(2)])
  expect railway.set_switch(1, :straight) fails :switch_locked(1)
  expect railway.set_switch(1, :diverging) succeeds
  expect railway.switch_setting(1) == :diverging
  expect not railway.is_occupied(11)
}

test "a short switch between a car's axles is locked and reads occupied" {
  var railway = build(line([plain(100), points(30, 30, 5), plain(100)]))
  railway.place(at(0, :a, 70), [wagon(1)])
  expect railway.set_switch(1, :diverging) fails :switch_locked(1)
  expect railway.is_occupied(5)
}

// Driving

test "a buffer stop holds a train, and reports it once if it came too fast" {
  (throttle, reports) = each((6, 0), (7, 1), (40, 1), (41, 2))
  var railway = build(line([buffer_stop(300)]))
  railway.place(at(0, :a, 0), [loco(1, throttle)])

  possible: List<Report> = [
    :hard_impact(Impact { car: 1, other: none, speed: throttle * 10 * mm_per_s }),
    :derailed(Derailment { car: 1, piece: 0, cause: :impact }),
  ]

  expect run(edit railway, 5000) == possible[..reports]
  expect railway.whereabouts(1).front == at(0, :a, 300) and railway.whereabouts(1).speed == 0
}

test "pressing against a buffer stop is no impact, however strong the motor" {
  var railway = Railway.new([buffer_stop(100)], [], Physics { ..Physics.h0(), coupling_speed: 0 })
  railway.place(at(0, :a, 0), [loco(1, 126)])
  expect run(edit railway, 100) == []
}

test "pressing against a buffer stop is no impact after braking to a stop exactly there" {
  var railway = Railway.new([buffer_stop(101)], [], Physics { ..Physics.h0(), coupling_speed: 0 })
  railway.place(at(0, :a, 0), [loco(1, 1)])
  expect run(edit railway, 100) == []
  railway.set_throttle(1, 0)
  expect run(edit railway, 100) == [] and railway.whereabouts(1).front == at(0, :a, 101)

  railway.set_throttle(1, 126)
  expect run(edit railway, 100) == []
}

test "the leading car derails at an open end, and the train stays until it's rerailed" {
  var railway = build(line([plain(500)]))
  railway.place(at(0, :a, 50), [wagon(2), loco(1, -5)])
  expect run(edit railway, 2000) == [:derailed(Derailment { car: 2, piece: 0, cause: :open_end })]

  railway.set_throttle(1, 5)
  expect run(edit railway, 1000) == []
  expect railway.whereabouts(2).rear == at(0, :a, 0) and railway.whereabouts(1).is_derailed

  railway.rerail(1)
  expect run(edit railway, 1000) == [] and railway.whereabouts(2).speed == 50 * mm_per_s
}

test "uncoupled cars that move as one train derail together, and are rerailed together" {
  var railway = build(line([plain(500, 0), ramp(40, 1), plain(460, 2)]))
  railway.set_ramp(1, true)
  railway.place(at(0, :a, 400), [engine(1, 40), van(2)])
  railway.set_ramp(1, false)
  expect run(edit railway, 0) == [uncoupled(1, 2)]
  expect run(edit railway, 3182) == []
  expect run_until(edit railway, 4000) == at_time(3183, [derailed(2, 2, :open_end)])
  expect [1, 2].all(number => railway.whereabouts(number).is_derailed)

  railway.set_throttle(1, -40)
  railway.rerail(2)
  expect run(edit railway, 1000) == []
  expect not [1, 2].any(number => railway.whereabouts(number).is_derailed)
  expect railway.whereabouts(1).front == Position { piece: 2, from: :a, distance: 241_940_000 }
  expect railway.whereabouts(2).front == at(2, :a, 460)
}

// Meeting

test "after a hard impact the cars are pushed along uncoupled, and roll on when the push ends" {
  var railway = build(line([plain(2000)]))
  railway.place(at(0, :a, 0), [loco(1, 20)])
  railway.place(at(0, :a, 200), [wagon(2)])
  expect run(edit railway, 600) == [impact(1, 2, 200)]
  expect railway.whereabouts(2).speed == 150 * mm_per_s

  expect run(edit railway, 1000) == []
  expect railway.whereabouts(2).rear == railway.whereabouts(1).front
  expect railway.coupled_cars(1) == [1] and railway.coupled_cars(2) == [2]

  // From 200 mm/s, the locomotive stops in 19.9 mm and the wagon in 199.9.
  railway.set_throttle(1, 0)
  expect run(edit railway, 3000) == []
  expect railway.whereabouts(2).rear.distance - railway.whereabouts(1).front.distance == 180 * mm
}

test "the closing speed decides whether two moving trains couple or hit hard" {
  var railway = build(line([plain(9000)]))
  railway.place(at(0, :a, 0), [loco(1, 105)])
  railway.place(at(0, :a, 200), [loco(2, 100)])
  expect run(edit railway, 4000) == [coupled(1, 2)]

  railway = build(line([plain(1000)]))
  railway.place(at(0, :a, 0), [loco(1, 4)])
  railway.place(at(0, :b, 700), [loco(2, 4)])
  expect run(edit railway, 4000) == [impact(2, 1, 80)]
}

test "a train that follows with no gap runs into one that's stopped, whichever was placed first" {
  var railway = build(line([buffer_stop(500)]))
  for number in each([0, 1], [1, 0]) { railway.place(at(0, :a, 100 * number), [loco(number, 20)]) }
  expect run(edit railway, 3000) == [impact(1, none, 200), impact(0, 1, 200)]
}

test "a wagon that stands against a buffer stop doesn't hit it when it's hit itself" {
  var railway = build(line([buffer_stop(500)]))
  railway.place(at(0, :a, 400), [wagon(2)])
  railway.place(at(0, :a, 0), [loco(1, 20)])
  expect run(edit railway, 3000) == [impact(1, 2, 200)]
}

test "a car that comes gently to a buffer stop doesn't hit it if struck in that millisecond" {
  var railway = build(line([buffer_stop(500)]))

  // In 250 ms the one goes 2.455 mm, and the other 30.1 mm. Each is stopped just short of that.
  railway.place(Position { piece: 0, from: :a, distance: 400 * mm - 2_454_000 }, [loco(2, 1)])
  railway.place(Position { piece: 0, from: :a, distance: 300 * mm - 30_000_000 }, [loco(1, 20)])
  expect railway.advance(1000) == [Event { time: 250, report: impact(1, 2, 200) }]
}

test "a locomotive doesn't hit a buffer stop if it's struck just as it starts away from it" {
  var railway = build(line([buffer_stop(500)]))
  railway.place(at(0, :b, 0), [loco(2)])

  // In 1,000 ms it goes 180.1 mm, which just brings it into touch.
  railway.place(Position { piece: 0, from: :a, distance: 119_900_000 }, [loco(1, 20)])
  expect run(edit railway, 1000) == []
  railway.set_throttle(2, 1)
  expect run(edit railway, 1000) == [impact(2, 1, 201)]
}

test "a locomotive doesn't hit a buffer stop if it's pressed back before it has left it" {
  var railway = build(line([buffer_stop(500)]))
  railway.place(Position { piece: 0, from: :a, distance: 299_900_000 }, [
    sharp_loco(1, 20, mass: 50),
  ])
  railway.place(at(0, :b, 0), [sharp_loco(2, 5)])
  expect run(edit railway, 1000) == [impact(1, 2, 250)]
  expect railway.whereabouts(2).rear == at(0, :b, 0)
}

test "a wagon that's struck doesn't hit a car that it rests on, if that derails first" {
  var railway = build(line([plain(500)]))
  railway.place(at(0, :a, 400), [loco(3)])
  railway.place(at(0, :a, 300), [wagon(2)])
  railway.place(at(0, :a, 0), [loco(1, 20)])
  expect run(edit railway, 1100) == [impact(1, 2, 200)]
  railway.set_throttle(3, 1)
  expect run(edit railway, 1000) == [derailed(3, 0, :open_end)]
}

test "a crash derails both trains, and the wreck then stands like a buffer stop" {
  var railway = build(line([plain(1000), plain(1000)]))
  railway.place(at(0, :a, 600), [loco(1, 41)])
  railway.place(at(1, :a, 0), [wagon(2), wagon(3)])
  railway.place(at(1, :b, 0), [loco(4, 20)])
  expect run(edit railway, 9000)
    == [impact(1, 2, 410), derailed(1, 0, :impact), derailed(2, 1, :impact), impact(4, 3, 200)]

  expect railway.whereabouts(2).rear == at(1, :a, 0) and not railway.whereabouts(4).is_derailed
}

test "an engine that hits a wreck derails only if it's faster than the derailing speed" {
  (derailing_speed, reports) = each((120_000, 1), (119_999, 2))
  var railway = Railway.new([plain(1000, 0)], [], Physics { ..Physics.h0(), derailing_speed })
  railway.place(at(0, :a, 880), [engine(1, 1)])
  railway.place(at(0, :a, 100), [engine(2, 40)])
  expect run(edit railway, 1) == [derailed(1, 0, :open_end)]

  possible = [impact(2, 1, 120), derailed(2, 0, :impact)]
  expect run_until(edit railway, 9000) == at_time(5700, possible[..reports])
  expect railway.whereabouts(2).is_derailed == (reports == 2)
}

// Uncoupling

test "a wagon that's let go just as it reaches a buffer stop still hits it" {
  var railway = build(line([plain(90), ramp(20), buffer_stop(190)]))
  railway.set_ramp(1, true)

  // In 1,000 ms it goes exactly 100 mm.
  railway.place(at(0, :a, 0), [sharp_loco(1, 10), wagon(2)])
  expect run(edit railway, 1000) == [uncoupled(1, 2)]
  railway.set_throttle(1, -10)
  expect run(edit railway, 100) == [:hard_impact(Impact { car: 2, other: none, speed: 99_900 })]
}

// Switch motors

test "a switch arrives one throw time after its command, however often that's repeated" {
  var railway = junction()
  railway.set_switch(1, :diverging)
  expect readings(railway, 1) == (none, :diverging, :between)
  expect run_until(edit railway, 1000) == []
  railway.set_switch(1, :diverging)
  expect run_until(edit railway, 1999) == []
    and readings(railway, 1) == (none, :diverging, :between)
  expect run_until(edit railway, 2000) == [arrival(2000, :diverging)]
  expect readings(railway, 1) == (none, :diverging, :diverging)

  expect run_until(edit railway, 2500) == []
  railway.set_switch(1, :diverging)
  expect run_until(edit railway, 9000) == []
}

test "blades turn back from where they are, and only the setting that they reach is reported" {
  var railway = junction()
  railway.set_switch(1, :diverging)
  expect run_until(edit railway, 500) == []
  railway.set_switch(1, :straight)
  expect run_until(edit railway, 700) == [] and readings(railway, 1) == (none, :straight, :between)

  if each(true, false) {
    expect run_until(edit railway, 9000) == [arrival(1000, :straight)]
    return
  }

  railway.set_switch(1, :diverging)
  expect run_until(edit railway, 9000) == [arrival(2400, :diverging)]
}

test "blades that are turned back before they've moved arrive at once" {
  var railway = junction()
  railway.set_switch(1, :diverging)
  railway.set_switch(1, :straight)
  expect readings(railway, 1) == (none, :straight, :straight)
  expect run_until(edit railway, each(0, 9000)) == [arrival(0, :straight)]
}

test "switches that arrive together are reported lowest first, unless they arrive at once" {
  var railway = build(Layout { pieces: List.filled(3, points(200, 200)), joins: [] })
  for piece in [2, 0, 1] {
    railway.set_throw_time(piece, 10)
    railway.set_switch(piece, :diverging)
  }

  expect run_until(edit railway, 10) == [0, 1, 2].map(piece => arrival(10, :diverging, piece))
  for piece in [2, 0, 1] {
    railway.set_switch(piece, :straight)
    railway.set_switch(piece, :diverging)
  }

  expect run_until(edit railway, 99) == [2, 0, 1].map(piece => arrival(10, :diverging, piece))
}

test "a throw time needs a switch that's at a setting, and has to be in range" {
  var railway = junction()
  expect railway.set_throw_time(1, each(-1, 60_001)) fails :bad_throw_time(1)
  piece = each(-1, 0, 4)
  expect railway.set_throw_time(piece, 2000) fails :not_a_switch(_)
  expect railway.switch_contacts(piece) fails :not_a_switch(_)

  railway.set_switch(1, :diverging)
  expect railway.set_throw_time(1, each(0, 2000)) fails :switch_between(1)
  expect run_until(edit railway, 2000) == [arrival(2000, :diverging)]

  railway.set_throw_time(1, 60_000)
  railway.set_switch(1, :straight)
  expect run_until(edit railway, 62_000) == [arrival(62_000, :straight)]

  railway.set_throw_time(1, 0)
  railway.set_switch(1, :diverging)
  expect readings(railway, 1) == (none, :diverging, :diverging)
    and run_until(edit railway, 63_000) == []
}

test "a switch with a throw time is locked by an overhang, and doesn't start to move" {
  var railway = junction()
  railway.place(at(0, :a, 879), [van(1)])
  expect railway.set_switch(1, :diverging) fails :switch_locked(1)
  expect run(edit railway, 3000) == [] and readings(railway, 1) == (none, :straight, :straight)
}

test "cars can be placed up to a switch that's between settings, but not over it" {
  var railway = junction()
  railway.set_switch(1, :diverging)
  expect railway.place(at(1, each(:a, :b, :c), each(0, 200)), [van(1)]) fails :bad_position
  (piece, from) = each((0, End.a), (2, End.b), (3, End.b))
  expect railway.place(at(piece, from, 879), [van(1)]) fails :no_room
  expect railway.place(at(piece, from, 878), [van(1)]) succeeds
}

test "a switch that arrives in the millisecond that a train reaches it is just in time" {
  var railway = junction()
  approach(edit railway, 0)
  expect run_until(edit railway, 4700) == [entry(0, 0)]
  railway.set_switch(1, :diverging)
  expect run_until(edit railway, 9000)
    == [arrival(6700, :diverging), entry(6992, 1), clearing(7408, 0), entry(8658, 3)]
}

test "a switch that's a millisecond too late derails the train at its edge, and still arrives" {
  var railway = junction()
  approach(edit railway, 0)
  expect run_until(edit railway, 4701) == [entry(0, 0)]
  railway.set_switch(1, :diverging)
  expect run_until(edit railway, 7000)
    == [Event { time: 6700, report: derailed(60, 1, :switch_between) }, arrival(6701, :diverging)]
  expect railway.whereabouts(60).front == at(0, :a, 1000)

  railway.rerail(60)
  expect run_until(edit railway, 9500) == [entry(7492, 1), clearing(7908, 0), entry(9158, 3)]
}

test "a train derails at any end of a moving switch, even if that's heading for its route" {
  piece = each(0, 2, 3)
  var railway = junction()
  approach(edit railway, piece)
  expect run_until(edit railway, 6000) == [entry(0, piece)]
  railway.set_switch(1, :diverging)
  expect run_until(edit railway, 6600) == []
  railway.set_switch(1, :straight)
  expect run_until(edit railway, 9000)
    == [Event { time: 6700, report: derailed(60, 1, :switch_between) }, arrival(7200, :straight)]
}

test "an arrival is reported before what the trains do in that millisecond" {
  var railway = junction()
  approach(edit railway, 2)
  expect run_until(edit railway, 4700) == [entry(0, 2)]
  railway.set_switch(1, :diverging)
  expect run_until(edit railway, 9000)
    == [arrival(6700, :diverging), Event { time: 6700, report: derailed(60, 1, :switch_against) }]
}

// Jams

test "a switch that's jammed at a setting answers commands, forgets them, and carries trains" {
  var railway = junction()
  railway.set_throw_time(1, each(2000, 0))
  approach(edit railway, 0)
  railway.set_jammed(1, true)
  expect run_until(edit railway, 100) == [entry(0, 0)]
  expect railway.set_switch(1, :diverging) succeeds
  expect readings(railway, 1) == (none, :straight, :straight)

  expect run_until(edit railway, 7400) == [entry(6992, 1)]
  expect railway.set_switch(1, :diverging) fails :switch_locked(1)
  expect railway.set_switch(1, :straight) succeeds
  expect run_until(edit railway, 7500) == [clearing(7408, 0)]
  railway.set_jammed(1, false)
  expect run_until(edit railway, 12_000) == [entry(8658, 2), clearing(9075, 1)]
  expect readings(railway, 1) == (none, :straight, :straight)
}

test "a switch that's jammed between settings stays so, and finishes its throw once it's freed" {
  times = each(1, 2)
  var railway = junction()
  railway.set_switch(1, :diverging)
  expect run_until(edit railway, 500) == []
  for _ in 0..times { railway.set_jammed(1, true) }
  expect run_until(edit railway, 1000) == []
  expect railway.set_switch(1, :straight) succeeds

  expect run_until(edit railway, 2000) == []
    and readings(railway, 1) == (none, :diverging, :between)
  expect railway.set_throw_time(1, 1000) fails :switch_between(1)
  expect railway.place(at(0, :a, 879), [van(1)]) fails :no_room
  expect railway.place(at(0, :a, 878), [van(1)]) succeeds

  expect run_until(edit railway, 3000) == [entry(2000, 0)]
  for _ in 0..times { railway.set_jammed(1, false) }
  expect run_until(edit railway, 9000) == [arrival(4500, :diverging)]
}

test "a switch that's jammed before its blades have moved can't be turned back, and derails trains" {
  var railway = junction()
  approach(edit railway, 0)
  railway.set_switch(1, :diverging)
  railway.set_jammed(1, true)
  railway.set_switch(1, :straight)
  expect run(edit railway, 7000) == [derailed(60, 1, :switch_between)]
  railway.rerail(60)
  expect run(edit railway, 1000) == [derailed(60, 1, :switch_between)]

  railway.set_jammed(1, false)
  expect run_until(edit railway, 20_000) == [arrival(10_000, :diverging)]
}

test "only a switch can be jammed or freed" {
  var railway = junction()
  expect railway.set_jammed(each(-1, 0, 4), each(true, false)) fails :not_a_switch(_)
}

// Stored commands

// Piece 0 leads to a switch (2), which takes 2 s to move. Section 1 has the switch and 100 mm of
// track at each of its ends: 1 at the toe, 3 on the way to piece 5, and 4 on the way to piece 6.
fn guarded_junction(switch_section: Int? = 1) -> Railway {
  pieces = [
    plain(1000, 0),
    plain(100, 1),
    points(200, 200, switch_section),
    plain(100, 1),
    plain(100, 1),
    plain(1000, 2),
    plain(1000, 3),
  ]
  straight = [join(0, :b, 1, :a), join(1, :b, 2, :a), join(2, :b, 3, :a), join(3, :b, 5, :a)]
  diverging = [join(2, :c, 4, :a), join(4, :b, 6, :a)]
  var railway = Railway.new(pieces, straight[..] + diverging, Physics.h0())
  railway.set_throw_time(2, 2000)
  railway
}

// Returns that layout at 8,000 ms, with the engine in section 1 and diverging just stored.
fn waiting_junction() -> Railway {
  var railway = guarded_junction()
  approach(edit railway, 0)
  expect run_until(edit railway, 8000) == [entry(0, 0), entry(6992, 1), clearing(7408, 0)]
  railway.store_switch(2, :diverging)
  railway
}

test "a command that's stored while the section is clear is carried out at once" {
  var railway = guarded_junction()
  expect run_until(edit railway, 500) == []
  railway.store_switch(2, :diverging)
  expect readings(railway, 2) == (none, :diverging, :between)
  expect run_until(edit railway, 15_000) == [arrival(2500, :diverging, 2)]
}

test "a stored command waits for its section to clear, however often it's repeated" {
  var railway = waiting_junction()
  expect run_until(edit railway, 9000) == []
  railway.store_switch(2, :diverging)

  if each(true, false) {
    expect run_until(edit railway, 15_000)
      == [entry(10_325, 2), clearing(10_742, 1), arrival(12_742, :diverging, 2)]
    return
  }

  expect run_until(edit railway, 10_741) == [entry(10_325, 2)]
  expect readings(railway, 2) == (:diverging, :straight, :straight)
  expect run_until(edit railway, 10_742) == [clearing(10_742, 1)]
  expect readings(railway, 2) == (none, :diverging, :between)
  expect run_until(edit railway, 15_000) == [arrival(12_742, :diverging, 2)]
}

test "a stored command doesn't throw a switch in front of a train that's in its section" {
  var railway = guarded_junction()
  railway.set_throw_time(2, 0)
  approach(edit railway, 0)
  expect run(edit railway, 7100) == [] and not railway.is_covered(2)
  railway.store_switch(2, :diverging)
  expect run_until(edit railway, 10_741) == [clearing(7408, 0), entry(10_325, 2)]
  expect readings(railway, 2) == (:diverging, :straight, :straight)
  expect run_until(edit railway, 10_742) == [clearing(10_742, 1)]
  expect readings(railway, 2) == (none, :diverging, :diverging)
  expect run_until(edit railway, 15_000) == []
}

test "storing or commanding the setting that a switch has cancels its stored command" {
  var railway = waiting_junction()
  expect run_until(edit railway, 9000) == []
  if each(true, false) {
    railway.store_switch(2, :straight)
  } else {
    railway.set_switch(2, :straight)
  }

  expect railway.stored_setting(2) is none
  expect run(edit railway, 6000) == [] and readings(railway, 2) == (none, :straight, :straight)
}

test "an ordinary command cancels the stored one, unless it's refused" {
  var railway = waiting_junction()
  expect run_until(edit railway, 9000) == []
  expect railway.set_switch(2, :diverging) fails :switch_locked(2)
  expect railway.stored_setting(2) == :diverging

  expect run_until(edit railway, 10_300) == []
  railway.set_switch(2, :diverging)
  expect railway.stored_setting(2) is none
  expect run_until(edit railway, 15_000)
    == [entry(10_325, 2), clearing(10_742, 1), arrival(12_300, :diverging, 2)]
}

test "a stored command waits for every car in the section" {
  var railway = guarded_junction()
  approach(edit railway, 0)
  railway.place(at(4, :a, 20), [van(1)])
  expect run(edit railway, 8000) == []
  railway.store_switch(2, :diverging)
  expect run(edit railway, 7000) == []
    and readings(railway, 2) == (:diverging, :straight, :straight)
}

test "a stored command is only lost to a jam that lasts until it's carried out" {
  var railway = guarded_junction()
  approach(edit railway, 0)
  expect run(edit railway, 7900) == []
  railway.set_jammed(2, true)
  expect run_until(edit railway, 8000) == []
  railway.store_switch(2, :diverging)
  expect run_until(edit railway, 10_000) == [] and railway.stored_setting(2) == :diverging

  if each(true, false) {
    railway.set_jammed(2, false)
    expect run_until(edit railway, 15_000)
      == [entry(10_325, 2), clearing(10_742, 1), arrival(12_742, :diverging, 2)]
    return
  }

  expect run(edit railway, 1000) == []
  railway.set_jammed(2, false)
  expect run_until(edit railway, 15_000) == []
    and readings(railway, 2) == (none, :straight, :straight)
}

test "a command can only be stored for a switch that's in a section" {
  var railway = guarded_junction(switch_section: none)
  (piece, setting) = (each(-1, 0, 7), each(Setting.all))
  expect railway.store_switch(piece, setting) fails :not_a_switch(_)
  expect railway.stored_setting(piece) fails :not_a_switch(_)
  expect railway.store_switch(2, setting) fails :no_section(2)
  expect run_until(edit railway, 15_000) == []
    and readings(railway, 2) == (none, :straight, :straight)
}

test "a stored command also waits for an overhang, even if the switch is jammed" {
  is_jammed = each(true, false)
  var railway = junction()
  railway.set_jammed(1, is_jammed)
  approach(edit railway, 0)

  // The engine's front is over the switch from 6,700 ms, and its rear until 9,367.
  expect run(edit railway, each(6700, 8000, 9100)) == []
  railway.store_switch(1, :diverging)
  expect run(edit railway, 9366 - now(railway)) == []
  expect not railway.is_occupied(1) and railway.is_covered(1)
  expect readings(railway, 1) == (:diverging, :straight, :straight)

  railway.set_jammed(1, false)
  expect run_until(edit railway, 15_000) == [arrival(11_367, :diverging)]
}

test "a stored command waits on if its section is occupied again before an overhang has gone" {
  var railway = build(line([plain(1000, 0), points(200, 200, 1), plain(1000, 2), plain(500, 1)]))
  approach(edit railway, 0)
  expect run(edit railway, 8000) == []
  railway.store_switch(1, :diverging)
  expect run_until(edit railway, 9100) == [entry(8658, 2), clearing(9075, 1)]

  railway.place(at(3, :a, 300), [van(1)])
  expect run_until(edit railway, 12_000) == [entry(9100, 1)] and not railway.is_covered(1)
  expect readings(railway, 1) == (:diverging, :straight, :straight)
}

// A loco is about to leave section 1, in which switches 2 and 3 take 100 ms to move. The section
// clears at 205 ms.
fn section_about_to_clear() -> Railway {
  pieces = [plain(100, 1), plain(9000, 0), points(200, 200, 1), points(200, 200, 1)]
  var railway = build(Layout { pieces, joins: [join(0, :b, 1, :a)] })
  for piece in [2, 3] { railway.set_throw_time(piece, 100) }
  railway.place(at(0, :a, 88), [loco(1, 1)])
  expect run(edit railway, 0) == []
  railway
}

test "switches that are released together take the throw time that they have by then" {
  var railway = section_about_to_clear()
  for piece in [3, 2] {
    railway.store_switch(piece, :diverging)
    railway.set_throw_time(piece, 50)
  }

  expect run_until(edit railway, 999)
    == [clearing(205, 1), arrival(255, :diverging, 2), arrival(255, :diverging, 3)]
}

test "a stored command turns back blades that are still moving" {
  var railway = section_about_to_clear()
  expect run_until(edit railway, 175) == []
  railway.set_switch(2, :diverging)
  railway.store_switch(2, :straight)
  expect readings(railway, 2) == (:straight, :diverging, :between)
  expect run_until(edit railway, 999) == [clearing(205, 1), arrival(235, :straight, 2)]
}

test "blades that arrive as the section clears are reported before they're sent back" {
  var railway = section_about_to_clear()
  expect run_until(edit railway, 105) == []
  railway.set_switch(2, :diverging)
  railway.store_switch(2, :straight)
  expect run_until(edit railway, 999)
    == [arrival(205, :diverging, 2), clearing(205, 1), arrival(305, :straight, 2)]
}

test "a command that's carried out at once can bring an arrival at once" {
  var railway = junction()
  for setting in [Setting.diverging, :straight] { railway.store_switch(1, setting) }
  expect run_until(edit railway, 9000) == [arrival(0, :straight)]
}

test "a command that a jammed switch ignores still cancels the stored one" {
  var railway = section_about_to_clear()
  railway.store_switch(2, :diverging)
  railway.set_jammed(2, true)
  railway.set_switch(2, each(Setting.all))
  expect readings(railway, 2) == (none, :straight, :straight)
  railway.set_jammed(2, false)
  expect run_until(edit railway, 999) == [clearing(205, 1)]
}

// Queues

test "three engines that run nose to tail into a buffer stop each hit hard" {
  var railway = build(line([buffer_stop(1000)]))
  last = Position { piece: 0, from: :a, distance: each(100 * mm, 99_950_000) }
  place_in_each_order(edit railway, [
    (at(0, :a, 340), engine(1, 40)),
    (at(0, :a, 220), engine(2, 40)),
    (last, engine(3, 40)),
  ])
  expect run_until(edit railway, 6000)
    == at_time(4700, [impact(1, none, 120), impact(2, 1, 120), impact(3, 2, 120)])
}

test "two engines that run nose to tail into a van at a buffer stop each hit hard" {
  var railway = build(line([buffer_stop(1000)]))
  place_in_each_order(edit railway, [
    (at(0, :a, 878), van(1)),
    (at(0, :a, 220), engine(2, 40)),
    (at(0, :a, 100), engine(3, 40)),
  ])
  expect run_until(edit railway, 6000) == at_time(4683, [impact(2, 1, 120), impact(3, 2, 120)])
}

test "a van can't give way through another that's at a buffer stop, but passes the blow on" {
  var railway = build(line([buffer_stop(1000)]))
  railway.place(each(at(0, :a, 878), at(0, :b, 0)), [van(4)])
  place_in_each_order(edit railway, [
    (at(0, :a, 756), van(1)),
    (at(0, :a, 220), engine(2, 40)),
    (at(0, :a, 100), engine(3, 40)),
  ])
  expect run_until(edit railway, 3667) == at_time(3667, [impact(2, 1, 120), impact(3, 2, 120)])
  expect run_until(edit railway, 6000)
    == at_time(3668, [:hard_impact(Impact { car: 1, other: 4, speed: 104_395 })])
}

test "a long queue can't give way at a wreck, unless there's the least gap in it" {
  gap = each(0, 1)
  var railway = build(line([plain(3000)]))
  railway.place(at(0, :a, 0), [engine(9, -40)])
  expect run(edit railway, 1) == [derailed(9, 0, :open_end)]

  // Ten vans reach to 1,340 mm, and the engines come from the other end.
  for i in 0..10 {
    distance = (120 + 122 * i) * mm + if i < 5 { 0 } else { gap }
    railway.place(Position { piece: 0, from: :a, distance }, [van(10 + i)])
  }

  railway.place(at(0, :b, 1120), [engine(1, 40)])
  railway.place(at(0, :b, 1000), [engine(2, 40)])
  expect run_until(edit railway, 3701)
    == at_time(3701, [impact(1, 19, 120), if gap == 0 { impact(2, 1, 120) } else { coupled(2, 1) }])
}

test "a car that only reaches a buffer stop in the millisecond that it's caught can't give way" {
  var railway = build(line([buffer_stop(500)]))

  // In 1,000 ms the one goes exactly 50 mm. The other is then a nanometer short of its 100.
  railway.place(at(0, :a, 350), [sharp_loco(1, 5)])
  railway.place(Position { piece: 0, from: :a, distance: 200 * mm + 1 }, [sharp_loco(2, 10)])
  expect run_until(edit railway, 1000) == at_time(1000, [impact(2, 1, 100)])

  // It was never at rest there, so it has yet to hit the buffer stop itself.
  expect run_until(edit railway, 2000) == at_time(1001, [impact(1, none, 75)])
}

test "a slower train meets one that has just struck a queue, and isn't pulled by it" {
  (throttle, meeting, blow) = each((10, impact(2, 1, 100), 200), (5, coupled(2, 1), 125))
  var railway = build(line([buffer_stop(400)]))
  for i, car in [sharp_loco(2, throttle), sharp_loco(1, 20), wagon(3), wagon(4)] {
    railway.place(at(0, :a, 100 * i), [car])
  }

  // The first impact leaves 1 and 3 with 150 mm/s.
  expect run(edit railway, 1) == [impact(1, 3, 200), meeting]
  expect railway.whereabouts(2).speed == throttle * 10 * mm_per_s
  expect run_until(edit railway, 1000) == at_time(2, [impact(3, 4, blow)])
}

test "a van can't give way if the engine ahead of it derails in the same millisecond" {
  var railway = build(line([plain(1000)]))
  is_placed_first = each(true, false)
  if is_placed_first { railway.place(at(0, :a, 880), [engine(4)]) }
  railway.place(at(0, :a, 758), [van(1)])
  railway.place(at(0, :a, 220), [engine(2, 40)])
  railway.place(at(0, :a, 100), [engine(3, 40)])
  if not is_placed_first { railway.place(at(0, :a, 880), [engine(4)]) }

  expect run_until(edit railway, 3682) == []
  railway.set_throttle(4, 1)
  reports = run(edit railway, 1000)
  expect reports.size == 3
  expect [derailed(4, 0, :open_end), impact(2, 1, 120), impact(3, 2, 120)].all(
    report => reports.has(report)
  )
}
