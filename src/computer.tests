import ./flight { Flight }
import ./land { Offset }
import ./pilot { Pilot }
import ./sky { Wind }

type Seat = Int where 0 <= it < 8

// The first turn of a pilot who's this many squares east of target B.
fn view_near_target(seed: Int, east: Int) -> View {
  var rng = random.new(seed)
  view = Flight(seed, ["robo"]).view("robo")
  position = view.course.position_of(:b).moved(Offset { east, north: 0 })
  View { ..view, own: Pilot.launch("robo", position, Sky.generate(edit rng)) }
}

test "a computer pilot drops right on a target, and never out of reach" (seed: Int, seat: Seat) {
  expect choose(view_near_target(seed, 0), seat).drops
  expect not choose(view_near_target(seed, 4), seat).drops
}

test "a computer pilot keeps its marker while the wind carries it nearer" {
  // On seed 2, layer 3 blows NE1 over B. So this pilot is two turns from being right on it.
  var rng = random.new(2)
  view = Flight(2, ["robo"]).view("robo")
  position = view.course.position_of(:b).moved(Offset { east: -2, north: -2 })
  own = Pilot.launch("robo", position, Sky.generate(edit rng))
  expect not choose(View { ..view, own }, each(0..8)).drops
}

test "a computer pilot's drops and orders can all be carried out" (seed: Int, seat: Seat) {
  var flight = Flight(seed, ["robo"])
  while not flight.is_over() {
    move = choose(flight.view("robo"), seat)
    if move.drops { _ = flight.drop_marker("robo") }
    if not flight.is_over() { flight.give_order("robo", move.order) }
    flight.fly_turn()
  }
}

test "an imagined sky agrees with the notebook" (seed: Int) {
  (east, north) = (Wind { direction: :e, speed: 1 }, Wind { direction: :n, speed: 1 })
  var notebook = Notebook(), rng = random.new(seed)
  notebook.record(:felt(:south_east, 3, north))
  for wind in [east, north] { notebook.record(:seen(:north_west, :low, wind)) }

  sky = imagine_sky(notebook, edit rng)
  expect sky.wind(:south_east, 3) == north
  for layer in 1..=2 { expect [east, north].has(sky.wind(:north_west, layer)) }
}
