import ./course { Target }
import ./leg { Secrets }

const names: List<Name> = ["ann", "bob", "cat"]

// Flies a turn in which each pilot, in order, tries an order. One whose order is refused holds.
fn Flight.fly(edit self, orders: [Order]) {
  for index, order in orders {
    @give_order(names[index], order) catch :no_fuel | :ceiling | :floor | :rising {}
  }

  @fly_turn()
}

test "a turn is ready once everyone has ordered, and an order is final" {
  var flight = Flight(1, names[..2])
  flight.give_order("ann", :burn)
  expect flight.give_order("ann", :hold) fails :already_ordered
  expect not flight.has_all_orders()

  flight.give_order("bob", :hold)
  expect flight.has_all_orders()
}

test "a pilot feels their own layer, and gets only a hint from a rival's" (seed: Int) {
  var flight = Flight(seed, names[..2])
  region = flight.course.launch.region()
  flight.fly([:hold, :vent])

  notebook = flight.view("ann").own.notebook
  expect notebook.entry(region, 3) == :known(flight.sky.wind(region, 3))
  expect notebook.entry(region, 2) == :hint(flight.sky.wind(region, 2))
  expect notebook.entry(region, 1) == :hint(flight.sky.wind(region, 2))
  expect notebook.entry(region, 4) == :unknown
  expect flight.view("bob").own.notebook.entry(region, 2) == :known(flight.sky.wind(region, 2))
}

test "a pilot knows the wind where they are, and the drifts that they see are the real ones" (
  seed: Int,
  turns: [[Order; 3]; turn_count],
) {
  var flight = Flight(seed, names)
  for orders in turns {
    before = flight.view("ann")
    flight.fly(orders)
    after = flight.view("ann")

    region = after.own.balloon.position.region()
    layer = after.own.balloon.layer
    expect after.own.notebook.entry(region, layer) == :known(flight.sky.wind(region, layer))
    for index, rival in after.pilots {
      expect rival.last_drift?.drift() == before.pilots[index].position.offset_to(rival.position)
    }
  }

  expect flight.is_over()
}

// Puts a pilot's balloon this many squares east of a target.
fn Flight.place(edit self, index: Size, target: Target, east: Int) {
  position = @course.position_of(target).moved(Offset { east, north: 0 })
  @pilots[index] = Pilot.launch(names[index], position, @sky, @pilots[index].is_computer)
}

test "a marker scores by its distance, and only once at each target" {
  (east, points) = each((0, 100), (1, 70), (-2, 40), (3, 20))
  var flight = Flight(1, names)
  flight.place(0, :b, east)
  expect flight.drop_marker("ann")
    == Mark { pilot: "ann", target: :b, distance: east.abs(), points }
  expect flight.drop_marker("ann") fails :already_marked
  expect flight.view("bob").pilots.map(pilot => pilot.score) == [points, 0, 0]
}

test "a marker isn't wasted out of reach" {
  var flight = Flight(1, names)
  flight.place(0, :b, 4)
  expect flight.drop_marker("ann") fails :out_of_reach
}

test "the landing drops the markers that can still score" {
  var flight = Flight(1, names)
  flight.place(0, :a, 0)
  flight.place(1, :c, 2)
  flight.place(2, :c, 0)
  _ = flight.drop_marker("ann")
  flight.leave("cat")
  expect flight.drop_last_markers() == [Mark { pilot: "bob", target: :c, distance: 2, points: 40 }]
  expect flight.view("cat").pilots.map(pilot => pilot.score) == [100, 40, 0]
}

test "the top scorers share the win, and nobody wins with nothing" {
  var flight = Flight(1, names)
  expect flight.outcome() is none
  for _ in 0..turn_count { flight.fly_turn() }
  expect flight.outcome()?.winners() == []

  for index, east in [1, 2, -1] { flight.place(index, :a, east) }
  _ = flight.drop_last_markers()
  outcome = flight.outcome() else panic("the flight is over")
  expect outcome.winners().map(pilot => pilot.name) == ["ann", "cat"]
}

test "a pilot who stays in one layer feels no other, wherever a rival flies" (seed: Int) {
  (route, layer) = each(
    ("vent vent", 1),
    ("vent", 2),
    ("hold", 3),
    ("burn hold", 4),
    ("burn burn hold", 5),
    ("burn burn burn hold", 6),
  )
  var flight = Flight(seed, names[..2])
  for word in route.words() {
    flight.fly([:hold, Order.from_name(word) else panic("a route has only orders")])
  }

  expect flight.view("bob").own.balloon.layer == layer
  for clue in flight.view("ann").own.notebook.clues {
    if clue is :felt(_, height, _) { expect height == 3 }
  }
}

test "every bit of a seed changes the sky, so there's no short list of skies to search" (
  seed: Int,
) {
  sky = Flight(seed, names).sky
  for bit in 0..63 { expect Flight(seed ^ (1 << bit), names).sky != sky }
}

test "computer pilots choose for themselves, once a turn, and never for a person" {
  var flight = Flight(1, names, computers: ["ann", "cat"])
  expect flight.play_computers() == []
  expect flight.view("bob").pilots.map(pilot => pilot.is_choosing) == [false, true, false]

  chosen = copy flight
  expect flight.play_computers() == [] and flight == chosen
}

test "a computer pilot's drop is reported, and it still gives its order" {
  var flight = Flight(1, names, computers: ["bob"])
  for index in 0..2 { flight.place(index, :b, 0) }
  expect flight.play_computers() == [Mark { pilot: "bob", target: :b, distance: 0, points: 100 }]
  expect flight.view("bob").own.order is not none
}

test "a computer pilot's move doesn't depend on a hidden wind or a rival's order" (seed: Int) {
  var flight = Flight(seed, names, computers: ["cat"]), other = Flight(seed ^ 1, names)
  other = Flight { ..flight, seed: other.seed, sky: other.sky }
  region = flight.course.launch.region()
  other.sky.set_wind(region, 3, flight.sky.wind(region, 3))
  flight.give_order("ann", :burn)
  other.give_order("ann", :vent)

  expect flight.play_computers() == other.play_computers()
  expect flight.view("cat") == other.view("cat")
}

test "a log gains a leg as each turn is flown, and only its pilot reads its secrets" (seed: Int) {
  var flight = Flight(seed, names[..2])
  launch = flight.course.launch
  flight.give_order("ann", :vent)
  expect flight.log("ann", "ann") == [] and flight.log("bob", "ann") == []

  flight.fly_turn()
  drift = flight.sky.wind(launch.region(), 2)
  to = launch.moved(drift.drift())
  watched = Leg { band: :low, over: launch.region(), drift, to, secrets: none }
  expect flight.log("ann", "ann")
    == [Leg { ..watched, secrets: Secrets { order: :vent, layer: 2, fuel: 10 } }]
  expect flight.log("bob", "ann") == [watched]
  expect flight.log("bob", "bob").map(leg => leg.secrets)
    == [Secrets { order: none, layer: 3, fuel: 10 }]
  expect flight.log("ann", "cat") fails :no_such_pilot
}
