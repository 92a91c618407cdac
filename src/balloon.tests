import random

// A balloon that has followed these orders since its launch.
fn after(orders: [Order]) -> Balloon {
  var rng = random.new(1), balloon = Balloon(Position { x: 0, y: 0 })
  air = Sky.generate(edit rng)
  for order in orders { balloon = balloon.after_turn(order, air) }
  balloon
}

test "a burn is paid for at once, and lifts on the following turn" {
  expect (after([:burn]).layer, after([:burn]).fuel) == (3, 9)
  expect after([:burn, :hold]).layer == 4
  expect after([:burn, :hold, :hold]).layer == 4
  expect after([:burn, :burn, :hold]).layer == 5
}

test "a vent sinks at once, but not against a burn" {
  expect after([:vent]).layer == 2
  expect after([:burn]).obstacle_to(:vent) == :rising
  expect after([:burn, :hold, :vent]).layer == 3
}

test "a balloon stays between the layers, counting a lift that's still to come" {
  expect after([:vent, :vent]).obstacle_to(:vent) == :floor
  expect after([:burn, :burn, :burn]).layer == 5
  expect after([:burn, :burn, :burn]).obstacle_to(:burn) == :ceiling
}

test "the tank holds ten burns" {
  var orders = List<Order>()
  for _ in 0..10 { orders.extend([:burn, :hold, :vent]) }
  expect after(orders).obstacle_to(:burn) == :no_fuel
}
