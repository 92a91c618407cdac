// The map. It wraps around at its edges, so no wall ever stops a drift short.

pub const width = 30
pub const height = 20

pub type Column = Int where 0 <= it < width
pub type Row = Int where 0 <= it < height

// x grows to the east, and y to the north.
pub data Position { x: Column, y: Row }

// A move or a separation of up to half of the map. West and south are negative.
pub data Offset { east: Int, north: Int }
  where -width / 2 <= east < width / 2, -height / 2 <= north < height / 2

// The quarters of the map, each with its south-west corner. Each has winds of its own.
pub table Region | label: Str   | corner: Position {
  north_west     | "north-west" | Position { x: 0, y: height / 2 }
  north_east     | "north-east" | Position { x: width / 2, y: height / 2 }
  south_west     | "south-west" | Position { x: 0, y: 0 }
  south_east     | "south-east" | Position { x: width / 2, y: 0 }
}

pub fn Position.region(self) -> Region {
  claim result.corner.x <= @x < result.corner.x + width / 2
  claim result.corner.y <= @y < result.corner.y + height / 2

  if @y >= height / 2 {
    if @x < width / 2 { :north_west } else { :north_east }
  } else {
    if @x < width / 2 { :south_west } else { :south_east }
  }
}

pub fn Position.moved(self, offset: Offset) -> Position {
  // An onlooker measures exactly this move, even across an edge.
  claim @offset_to(result) == offset

  Position { x: (@x + offset.east).floor_mod(width), y: (@y + offset.north).floor_mod(height) }
}

// The shortest way to `other`, which may cross an edge.
pub fn Position.offset_to(self, other: Position) -> Offset {
  claim (@x + result.east - other.x) % width == 0 and (@y + result.north - other.y) % height == 0

  Offset {
    east: (other.x - @x + width / 2).floor_mod(width) - width / 2,
    north: (other.y - @y + height / 2).floor_mod(height) - height / 2,
  }
}

// A diagonal step counts as one square, as it does for the wind.
pub fn Position.distance_to(self, other: Position) -> Size {
  claim result == max(gap(@x, other.x, width), gap(@y, other.y, height))

  offset = @offset_to(other)
  max(offset.east.abs(), offset.north.abs())
}

// How far apart two squares of a ring are, the shorter way around.
spec fn gap(a: Int, b: Int, ring_size: Int) -> Int {
  direct = max(a - b, b - a)
  min(direct, ring_size - direct)
}

expect Position { x: 29, y: 0 }.moved(Offset { east: 2, north: -1 }) == Position { x: 1, y: 19 }
expect Position { x: 1, y: 19 }.distance_to(Position { x: 28, y: 1 }) == 3
expect Position { x: 14, y: 10 }.region() == :north_west
expect Position { x: 15, y: 9 }.region() == :south_east
