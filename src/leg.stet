// One turn of one balloon's flight, which is a row of its pilot's log.
import ./balloon { Fuel, Order }
import ./land { Position, Region }
import ./sky { Band, Layer, Wind }

pub data Leg {
  band: Band,
  over: Region,  // where the drift began
  drift: Wind,
  to: Position,
  secrets: Secrets?,  // none in the copy that a rival reads
}

// What only the pilot knows about a leg.
pub data Secrets {
  order: Order?,  // none if they gave none
  layer: Layer,
  fuel: Fuel,  // what was left afterward
}

// Rivals would have watched the same flight. This lists what's public, and doesn't use
// `without_secrets`, or a secret that's added there would count.
pub spec fn have_same_track(a: [Leg], b: [Leg]) -> Bool {
  a.size == b.size and every i in 0..a.size {
    a[i].band == b[i].band
      and a[i].over == b[i].over
      and a[i].drift == b[i].drift
      and a[i].to == b[i].to
  }
}

// Just what rivals could watch.
pub fn Leg.without_secrets(self) -> Leg {
  Leg { band: @band, over: @over, drift: @drift, to: @to, secrets: none }
}
