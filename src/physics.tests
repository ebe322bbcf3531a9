import ./layouts { loco, turned, wagon }

fn settled_speed(cars: [Vehicle]) -> Int {
  var speed = 0
  for _ in 0..1000 { speed = Physics.h0().next_speed(cars, speed) }
  speed
}

test "a throttle drives a locomotive toward its own front" {
  expect settled_speed([wagon(1), loco(2, 50)]) == 500 * mm_per_s
  expect settled_speed([loco(2, -50)]) == -500 * mm_per_s
  expect settled_speed([turned(loco(2, 50))]) == -500 * mm_per_s
}

test "locomotives in one train settle on the mean of their throttles" {
  expect settled_speed([loco(1, 10), loco(2, 30)]) == 200 * mm_per_s
  expect settled_speed([loco(1, 10), turned(loco(2, 10))]) == 0
}

test "wagons roll to a stop, and don't roll back" {
  expect Physics.h0().next_speed([wagon(1)], 1000) == 900
  expect Physics.h0().next_speed([wagon(1)], -1000) == -900
  expect Physics.h0().next_speed([wagon(1)], each(-30, 0, 30)) == 0
}

test "a speed that's exactly at a limit gets the milder outcome" {
  speeds = [60_000, 60_001, 400_000, 400_001]
  expect speeds.map(speed => Physics.h0().severity(speed)) == [:gentle, :hard, :hard, :derailing]
}

test "rows that meet keep their momentum" {
  expect shared_speed([loco(1)], 200, [wagon(2)], 0) == 150
  expect shared_speed([wagon(1), wagon(2)], 100, [loco(3)], -100) == -20
}

test "uncoupled cars can be pushed, but not pulled" {
  physics = Physics.h0()
  expect physics.partings([loco(1, 5), wagon(2), wagon(3)], [false, false], 0) == []
  expect physics.partings([wagon(1), wagon(2)], [false], each(0, 50_000)) == []
  expect physics.partings([loco(1, -5), wagon(2), wagon(3)], [true, false], 0) == [2]
  expect physics.partings([wagon(1), loco(2, 5), wagon(3)], [false, false], 0) == [1]
  expect physics.partings([loco(1, 5), wagon(2), loco(3, 9)], [false, false], 50_000) == [2]
  expect physics.partings([loco(1, -5), wagon(2), loco(3, 5)], [false, false], 0) == [1, 2]
}
