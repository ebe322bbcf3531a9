// Where cars can be put on the track, and which cars are accepted.

import /shunting { build, entry, run_until }
import /src/layouts { at, circle, line, plain, reversing_loop, turned, wagon }
import /src/stock { Car, Motor, Vehicle }
import /src/units { mm, mm_per_s }

test "cars are laid over the pieces, each facing its own way" {
  var railway = build(line([plain(100), plain(30), plain(500)]))
  railway.place(at(0, :a, 40), [wagon(1), turned(wagon(2))])

  first = railway.whereabouts(1)
  expect first.rear == at(0, :a, 40) and first.front == at(2, :a, 10)
  expect first.axles == [at(1, :a, 20), at(0, :a, 50)]

  second = railway.whereabouts(2)
  expect second.front == at(2, :b, 490) and second.rear == at(2, :b, 390)
  expect second.axles == [at(2, :b, 470), at(2, :b, 400)]
}

test "a car that exactly fills a piece is on that piece alone" {
  var railway = build(line([plain(50), plain(100), plain(50)]))
  railway.place(each(at(0, :a, 50), at(1, :a, 0)), [wagon(1)])
  expect railway.whereabouts(1).rear == at(1, :a, 0)
  expect railway.whereabouts(1).front == at(1, :a, 100)
}

test "cars may touch other cars, but not overlap them" {
  var railway = build(line([plain(200), plain(200)]))
  railway.place(at(0, :a, 150), [wagon(1)])
  expect railway.place(at(0, :a, 51), [wagon(2)]) fails :no_room
  expect railway.place(at(1, :b, 51), [wagon(2)]) fails :no_room
  expect railway.place(at(1, :b, 50), [wagon(2)]) succeeds
}

test "a train may fill a circle, but not overlap itself" {
  start = at(0, :a, each(0, 30, 99))
  var railway = build(circle([plain(99), plain(100)]))
  expect railway.place(start, [wagon(1), wagon(2)]) fails :no_room
  railway = build(circle([plain(99), plain(101)]))
  expect railway.place(start, [wagon(1), wagon(2)]) succeeds
}

test "cars need a route that's set, and that's long enough" {
  var railway = build(reversing_loop(900))
  start = each(at(3, :a, 0), at(0, :c, 0), at(1, :c, 0), at(0, :a, -1), at(0, :a, 1001))
  expect railway.place(start, [wagon(1)]) fails :bad_position
  expect railway.place(at(0, :a, 901), [wagon(1)]) fails :no_room
  expect railway.place(at(2, :a, 801), [wagon(1)]) fails :no_room
  expect railway.whereabouts(1) fails :no_such_car(1)
}

test "each car needs a number of its own" {
  var railway = build(line([plain(1000)]))
  expect railway.place(at(0, :a, 0), []) fails :no_cars
  expect railway.place(at(0, :a, 0), [wagon(1), wagon(1)]) fails :duplicate_car(1)
  railway.place(at(0, :a, 0), [wagon(1)])
  expect railway.place(at(0, :a, 500), [wagon(2), wagon(1)]) fails :duplicate_car(1)
}

test "a car with impossible measurements is refused" {
  good = wagon(7).car
  car = each(
    Car { ..good, length: Int.max_value() },
    Car { ..good, mass: 0 },
    Car { ..good, motor: Motor { top_speed: 1, acceleration: 0 } },
    Car { ..good, axles: [] },
    Car { ..good, axles: [50 * mm] },
    Car { ..good, axles: [0, 50 * mm] },
    Car { ..good, axles: [50 * mm, 100 * mm] },
    Car { ..good, axles: [50 * mm, 54 * mm] },
    Car { ..good, axles: [10 * mm, 60 * mm, 50 * mm] },
  )

  var railway = build(line([plain(1000)]))
  expect railway.place(at(0, :a, 0), [Vehicle { car }]) fails :bad_car(7)
}

test "a car can be as long, heavy and fast as the limits allow, and no more" {
  motor = Motor { top_speed: 5000 * mm_per_s, acceleration: 300 }
  axles: List<Int> = [10 * mm, 15 * mm]
  largest = Car { number: 1, length: 100_000 * mm, axles, mass: 1_000_000, motor }
  too_large = each(
    Car { ..largest, length: largest.length + 1 },
    Car { ..largest, mass: largest.mass + 1 },
    Car { ..largest, motor: Motor { ..motor, top_speed: motor.top_speed + 1 } },
  )

  var railway = build(line([plain(100_000, 0)]))
  expect railway.place(at(0, :a, 0), [Vehicle { car: too_large }]) fails :bad_car(1)
  expect run_until(edit railway, 0) == [] and not railway.is_occupied(0)

  railway.place(at(0, :a, 0), [Vehicle { car: largest }])
  expect run_until(edit railway, 0) == [entry(0, 0)]
}
