// Diamond crossings, and sideswipes on them.

import /shunting { Railway, at_time, build, derailed, place_in_each_order, run, run_until }
import /src/events { Report }
import /src/layouts {
  Layout, at, crossing, engine, figure_of_eight, join, loco, plain, turned, van, wagon,
}

// Pieces 1 and 2 are on one route of a crossing (0), and pieces 3 and 4 are on the other.
fn diamond() -> Railway {
  joins = [join(1, :b, 0, :a), join(0, :b, 2, :a), join(3, :b, 0, :c), join(0, :d, 4, :a)]
  build(Layout { pieces: [crossing(200)] + List.filled(4, plain(1000)), joins })
}

fn sideswipes(cars: [Int]) -> List<Report> { cars.map(car => derailed(car, 0, :sideswipe)) }

test "cars can't be placed on both routes of a crossing" {
  var railway = build(figure_of_eight(150))
  expect railway.place(at(0, :a, 0), [wagon(1), wagon(2)]) fails :no_room
  railway.place(at(0, :a, 39), [wagon(1)])
  expect railway.place(at(0, :c, 39), [wagon(2)]) fails :no_room
  expect railway.place(at(0, :c, 40), [wagon(2)]) succeeds
}

test "a train runs over both routes of a crossing, unless it's long enough to hit its own side" {
  var railway = build(figure_of_eight(250))
  railway.place(at(2, :a, 0), [wagon(2), loco(1, 50)])
  expect run(edit railway, 5000) == []

  railway = build(figure_of_eight(150))
  railway.place(at(2, :a, 0), [wagon(2), loco(1, 50)])
  expect run(edit railway, 5000) == [derailed(1, 0, :sideswipe)]
}

test "running into the side of a train derails both, at any speed" {
  var railway = build(figure_of_eight(1000))
  railway.place(at(2, :a, 870), [wagon(2), wagon(3), wagon(4)])
  railway.place(at(1, :a, 890), [loco(1, 1)])
  expect run(edit railway, 5000) == [derailed(1, 0, :sideswipe), derailed(3, 0, :sideswipe)]
  expect railway.whereabouts(1).front == at(1, :a, 1000) and railway.whereabouts(4).is_derailed
}

test "a sideswipe derails each train on the crossing, but not one that only reaches its edge" {
  start = each(879, 878)
  var railway = diamond()
  place_in_each_order(edit railway, [
    (at(1, :a, start), van(1)),
    (at(0, :a, 40), engine(2)),
    (at(3, :a, 100), engine(3, 40)),
  ])
  named: List<Int> = if start == 879 { [3, 1, 2] } else { [3, 2] }
  expect run_until(edit railway, 8000) == at_time(6700, sideswipes(named))
  for car in 1..=3 {
    expect railway.whereabouts(car).is_derailed == named.has(car)
  }

  // A wreck isn't reported again, and doesn't shield a train that has been rerailed.
  for car in [2, 3] { railway.rerail(car) }
  expect run_until(edit railway, 9000) == at_time(8001, sideswipes([3, 2]))
}

test "a train that runs into its own side is reported once, and derails another that's there" {
  var railway = build(figure_of_eight(190))
  railway.place(at(0, :a, 25), [wagon(2), loco(3, 10)])
  railway.place(at(2, :a, 100), [wagon(1)])
  expect run(edit railway, 1000) == sideswipes([3, 1])
}

test "a sideswipe names the car across the middle, from whichever end its row was placed" {
  var railway = diamond()
  if each(true, false) {
    railway.place(at(1, :a, 879), [van(1), van(2)])
  } else {
    railway.place(at(0, :b, 77), [turned(van(2)), turned(van(1))])
  }

  railway.place(at(3, :a, 100), [engine(3, 40)])
  expect run_until(edit railway, 8000) == at_time(6700, sideswipes([3, 2]))
}

test "a sideswipe names the lower number if a coupling is exactly over the middle" {
  var railway = diamond()
  railway.place(at(1, :a, 978), each([1, 2], [2, 1]).map(number => van(number)))
  railway.place(at(3, :a, 100), [engine(3, 40)])
  expect run_until(edit railway, 8000) == at_time(6700, sideswipes([3, 1]))
}
