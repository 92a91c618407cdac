const names: List<Name> = ["ann", "bob", "cat"]

// Flies a turn in which each pilot, in order, tries an order. One whose order is refused holds.
fn Flight.fly(edit self, orders: [Order]) {
  for index, order in orders {
    @give_order(names[index], order) catch :no_fuel | :ceiling | :floor | :rising {}
  }

  @fly_turn()
}

test "a turn is ready once everyone has ordered, and an order is final" {
  var flight = Flight(1, names[..2])
  flight.give_order("ann", :burn)
  expect flight.give_order("ann", :hold) fails :already_ordered
  expect not flight.has_all_orders()

  flight.give_order("bob", :hold)
  expect flight.has_all_orders()
}

test "a pilot feels their own layer, and gets only a hint from a rival's" (seed: Int) {
  var flight = Flight(seed, names[..2])
  region = flight.course.launch.region()
  flight.fly([:hold, :vent])

  notebook = flight.view("ann").own.notebook
  expect notebook.entry(region, 3) == :known(flight.sky.wind(region, 3))
  expect notebook.entry(region, 2) == :hint(flight.sky.wind(region, 2))
  expect notebook.entry(region, 1) == :hint(flight.sky.wind(region, 2))
  expect notebook.entry(region, 4) == :unknown
  expect flight.view("bob").own.notebook.entry(region, 2) == :known(flight.sky.wind(region, 2))
}

test "a pilot knows the wind where they are, and the drifts that they see are the real ones" (
  seed: Int,
  turns: [[Order; 3]; turn_count],
) {
  var flight = Flight(seed, names)
  for orders in turns {
    before = flight.view("ann")
    flight.fly(orders)
    after = flight.view("ann")

    region = after.own.balloon.position.region()
    layer = after.own.balloon.layer
    expect after.own.notebook.entry(region, layer) == :known(flight.sky.wind(region, layer))
    for index, rival in after.pilots {
      expect rival.last_drift?.drift() == before.pilots[index].position.offset_to(rival.position)
    }
  }

  expect flight.is_over()
}
