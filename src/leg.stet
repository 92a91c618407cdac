// One turn of one balloon's flight, which is a row of its pilot's log.
import ./balloon { Fuel, Order }
import ./land { Position, Region }
import ./sky { Band, Layer, Wind }

pub data Leg {
  band: Band,
  over: Region,  // where the drift began
  drift: Wind,
  to: Position,

  // These are the pilot's secrets. The order is also none if they gave none.
  order: Order? = none,
  layer: Layer? = none,
  fuel: Fuel? = none,  // what was left afterward
}

// Just what rivals could watch.
pub fn Leg.without_secrets(self) -> Leg { Leg { band: @band, over: @over, drift: @drift, to: @to } }
