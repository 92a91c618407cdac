// Where the balloons launch, where the targets lie, and what a marker is worth.
import random
import ./land { Position, Region }

pub const reach = 3  // A marker scores up to this many squares from its target.

pub table Target | letter: Str {
  a              | "A"
  b              | "B"
  c              | "C"
}

pub type Points = Int where 0 <= it <= 100

pub table points_at(distance: Size) -> Points {
  0    => 100
  1    => 70
  2    => 40
  3    => 20
  else => 0
}

pub proof fn nearer_never_scores_less(near: Size, far: Size) {
  require near <= far
  claim points_at(near) >= points_at(far)
  claim (points_at(far) > 0) == (far <= reach)
}

pub type Course { pub readonly launch: Position, targets: [Position; 3] }
  // No square is in reach of two targets, and the launch is in reach of none.
  claim every square: Position {
    every i in 0..3 {
      every j in 0..i {
        square.distance_to(@targets[i]) > reach or square.distance_to(@targets[j]) > reach
      }
    }
  }
  claim every target in @targets { @launch.distance_to(target) > reach }

// The launch is in one region, and each of the others has a target.
pub fn Course.generate(edit rng: random.Rng) -> Course {
  var regions = copy Region.all
  rng.shuffle(edit regions)
  spots = regions.map(region => spot_in(region, edit rng))
  Course { launch: spots[0], targets: [spots[1], spots[2], spots[3]] }
}

// The margin keeps all the squares in reach of the spot inside its region, so that no square is in
// reach of two targets.
fn spot_in(region: Region, edit rng: random.Rng) -> Position {
  claim every square: Position {
    if square.distance_to(result) <= reach { square.region() == region }
  }

  Position {
    x: region.corner.x + rng.between(reach, land.width / 2 - 1 - reach),
    y: region.corner.y + rng.between(reach, land.height / 2 - 1 - reach),
  }
}

pub fn Course.position_of(self, target: Target) -> Position { @targets[Int(target)] }

pub fn Course.target_in_reach(self, position: Position) -> Target? {
  claim every target: Target {
    (result == target) == (position.distance_to(@position_of(target)) <= reach)
  }

  Target.all.first_where(target => position.distance_to(@position_of(target)) <= reach)
}

test "no square is in reach of two targets, and the launch is in reach of none" (seed: Int) {
  var rng = random.new(seed)
  course = Course.generate(edit rng)
  expect course.target_in_reach(course.launch) is none
  for index, first in course.targets {
    for second in course.targets[..index] { expect first.distance_to(second) > 2 * reach }
  }
}
