// The layers of the air, and the hidden wind that blows in each.
import random
import ./land { Offset, Region }

pub const top_layer = 6

pub type Layer = Int where 1 <= it <= top_layer
pub type Speed = Int where 1 <= it <= 3  // in squares a turn

// Two neighboring layers, which a rival can't tell apart by looking. Higher air is faster.
pub table Band | lower: Layer | upper: Layer | slowest: Speed | fastest: Speed {
  low          | 1            | 2            | 1              | 1
  middle       | 3            | 4            | 1              | 2
  high         | 5            | 6            | 2              | 3
}

pub fn band_of(layer: Layer) -> Band {
  claim layer == result.lower or layer == result.upper

  if layer <= 2 { :low } else if layer <= 4 { :middle } else { :high }
}

// Where a wind blows to, and not where it comes from.
pub table Direction | label: Str | east: Int | north: Int {
  n                 | "N"        | 0         | 1
  ne                | "NE"       | 1         | 1
  e                 | "E"        | 1         | 0
  se                | "SE"       | 1         | -1
  s                 | "S"        | 0         | -1
  sw                | "SW"       | -1        | -1
  w                 | "W"        | -1        | 0
  nw                | "NW"       | -1        | 1
}

pub data Wind { direction: Direction, speed: Speed }

pub fn Wind.drift(self) -> Offset {
  Offset { east: @direction.east * @speed, north: @direction.north * @speed }
}

pub fn Wind.label(self) -> Text { "{@direction.label}{@speed}" }

pub type Sky { winds: [[Wind; top_layer]; 4] }

pub fn Sky.wind(self, region: Region, layer: Layer) -> Wind { @winds[Int(region)][layer - 1] }

pub fn Sky.set_wind(edit self, region: Region, layer: Layer, wind: Wind) {
  @winds[Int(region)][layer - 1] = wind
}

// A region's layers blow in six different directions of the eight. So whichever way a pilot wants
// to go, there are layers that add up to it.
pub fn Sky.generate(edit rng: random.Rng) -> Sky {
  var winds = [[Wind { direction: :n, speed: 1 }; top_layer]; 4]
  for edit layers in winds {
    var directions = copy Direction.all
    rng.shuffle(edit directions)
    for layer in 1..=top_layer {
      band = band_of(layer)
      speed = rng.between(band.slowest, band.fastest)
      layers[layer - 1] = Wind { direction: directions[layer - 1], speed }
    }
  }

  Sky { winds }
}

test "every region has six directions, at the speeds of their bands" (seed: Int) {
  var rng = random.new(seed)
  sky = Sky.generate(edit rng)
  for layers in sky.winds {
    expect Set.of(layers.map(wind => wind.direction)).size == 6
    expect layers[..2].all(wind => wind.speed == 1)
    expect layers[2..4].all(wind => wind.speed <= 2)
    expect layers[4..].all(wind => wind.speed >= 2)
  }
}

expect Wind { direction: :nw, speed: 3 }.drift() == Offset { east: -3, north: 3 }
expect Wind { direction: :se, speed: 2 }.label() == "SE2"

test "each direction blows the way that its name says" {
  direction = each(Direction.all)
  has = ["N", "S", "E", "W"].map(letter => direction.label.count(letter))
  expect (direction.north, direction.east) == (has[0] - has[1], has[2] - has[3])
}
