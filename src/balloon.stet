// One balloon: the orders that it can take, and how it climbs, sinks and drifts.
import ./land { Position }
import ./refusal { Refusal }
import ./sky { Layer, Sky, top_layer }

const launch_layer = 3
const full_tank = 10

pub type Fuel = Int where 0 <= it <= full_tank  // in burns
pub type Order = burn | hold | vent

pub type Balloon {
  pub readonly position: Position,
  pub readonly layer: Layer = launch_layer,
  pub readonly fuel: Fuel = full_tank,
  pub readonly is_rising: Bool = false,  // It burned last turn, and the lift is still to come.
} where not is_rising or layer < top_layer

pub fn Balloon.new(position: Position) -> Balloon { Balloon { position } }

// The layer that it drifts in this turn, unless it vents.
pub fn Balloon.lifted_layer(self) -> Layer {
  if @is_rising { @layer + 1 } else { @layer }
}

pub fn Balloon.obstacle_to(self, order: Order) -> Refusal? {
  // An order is refused only if it can't be carried out.
  claim (result is none) == match order {
    :hold => true
    :burn => @fuel > 0 and @layer + (if @is_rising { 2 } else { 1 }) <= top_layer
    :vent => @layer > 1 and not @is_rising
  }

  match order {
    :burn if @fuel == 0 => :no_fuel
    :burn if @lifted_layer() == top_layer => :ceiling
    :vent if @is_rising => :rising
    :vent if @layer == 1 => :floor
    :burn | :hold | :vent => none
  }
}

// The balloon one turn later. It changes height first, and then drifts in its new layer.
pub fn Balloon.after_turn(self, order: Order, sky: Sky) -> Balloon {
  require @obstacle_to(order) is none
  claim result.layer == @layer + if @is_rising { 1 } else if order == :vent { -1 } else { 0 }
  claim result.is_rising == (order == :burn)
  claim result.fuel == @fuel - if order == :burn { 1 } else { 0 }
  claim @position.offset_to(result.position) == sky.wind(@position.region(), result.layer).drift()

  layer = if order == :vent { @layer - 1 } else { @lifted_layer() }
  Balloon {
    position: @position.moved(sky.wind(@position.region(), layer).drift()),
    layer,
    fuel: if order == :burn { @fuel - 1 } else { @fuel },
    is_rising: order == :burn,
  }
}

// A burn does nothing on its own turn, and no order on the next one stops the lift.
pub proof fn a_burn_cant_be_taken_back(balloon: Balloon, next: Order, sky: Sky) {
  require balloon.obstacle_to(:burn) is none
  require balloon.after_turn(:burn, sky).obstacle_to(next) is none
  claim balloon.after_turn(:burn, sky).layer == balloon.lifted_layer()
  claim balloon.after_turn(:burn, sky).after_turn(next, sky).layer == balloon.lifted_layer() + 1
}
