// One pilot in flight: what they keep to themselves, and what their rivals can see of them.
import ./balloon { Balloon, Order }
import ./command { Name }
import ./course { Course, Points, Target, points_at, reach }
import ./land { Position }
import ./leg { Leg, Secrets }
import ./notebook { Clue, Notebook, feeling, is_true, recorded }
import ./refusal { Refusal }
import ./sky { Band, Sky, Wind, band_of }

// A pilot who leaves with no order left to give has finished, and scores as if they'd stayed. One
// who leaves any earlier has withdrawn, and drops no more markers.
pub type Presence = present | finished | withdrawn

pub type Pilot {
  pub readonly name: Name,
  pub readonly is_computer: Bool,
  pub readonly balloon: Balloon,
  pub readonly notebook: Notebook = Notebook(),
  pub readonly order: Order? = none,             // for this turn
  pub readonly marks: [Points?; 3] = [none; 3],  // what their marker scored at each target
  pub readonly presence: Presence = :present,
  pub readonly log: List<Leg> = [],  // a leg for each turn flown, oldest first
}
  claim if @order is some(order) { @balloon.obstacle_to(order) is none }

pub fn Pilot.launch(name: Name, position: Position, sky: Sky, is_computer: Bool = false) -> Pilot {
  claim result.notebook.is_true_of(sky)
  claim result == Pilot { name, is_computer, balloon: Balloon(position), notebook: result.notebook }
  claim result.notebook.clues == [feeling(sky, position.region(), result.balloon.layer)]

  var pilot = Pilot { name, is_computer, balloon: Balloon(position) }
  pilot.notebook.record(felt_by(pilot.balloon, sky))
  pilot
}

fn felt_by(balloon: Balloon, sky: Sky) -> Clue {
  region = balloon.position.region()
  :felt(region, balloon.layer, sky.wind(region, balloon.layer))
}

pub fn Pilot.give_order(edit self, order: Order) fails Refusal {
  // An order that has been accepted is final.
  claim succeeds == ((old self).is_choosing() and @balloon.obstacle_to(order) is none)
  claim self == if succeeds { Pilot { ..old self, order } } else { old self }

  if not @is_competing() { fail Refusal.markers_down }
  if @order is not none { fail Refusal.already_ordered }
  if @balloon.obstacle_to(order) is some(obstacle) { fail obstacle }
  @order = order
}

pub spec fn Pilot.has_only_ordered(self, was: Pilot, order: Order) -> Bool {
  @order == order and Pilot { ..self, order: none } == was
}

pub fn Pilot.has_marked(self, target: Target) -> Bool { @marks[Int(target)] is not none }

pub fn Pilot.score(self) -> Int {
  claim result == (@marks[0] else 0) + (@marks[1] else 0) + (@marks[2] else 0)

  @marks.sum(mark => mark else 0)
}

// A marker that has just been dropped.
pub data Mark { pilot: Name, target: Target, distance: Size, points: Points }

// The marker falls straight down, onto the square under the balloon.
pub fn Pilot.drop_marker(edit self, course: Course, min_points: Points = 0) -> Mark fails Refusal {
  claim succeeds == (old self).can_score(course, min_points)
  claim if succeeds {
    @has_only_dropped(old self, course) and (old self).next_mark(course) == result
  } else {
    self == old self
  }

  target = course.target_in_reach(@balloon.position) else fail Refusal.out_of_reach
  if @has_marked(target) { fail Refusal.already_marked }

  distance = @balloon.position.distance_to(course.position_of(target))
  points = points_at(distance)
  if points < min_points { fail Refusal.too_few_points }

  @marks[Int(target)] = points
  Mark { pilot: @name, target, distance, points }
}

pub spec fn Pilot.can_score(self, course: Course, min_points: Points) -> Bool {
  any target: Target {
    distance = @balloon.position.distance_to(course.position_of(target))
    @marks[Int(target)] is none and distance <= 3 and points_at(distance) >= min_points
  }
}

// What everyone would be told if the pilot dropped a marker now.
pub spec fn Pilot.next_mark(self, course: Course) -> Mark? {
  target = try course.target_in_reach(@balloon.position)
  if @marks[Int(target)] is not none { return none }
  distance = @balloon.position.distance_to(course.position_of(target))
  Mark { pilot: @name, target, distance, points: points_at(distance) }
}

// The pilot has dropped a marker if it could score, and nothing else about them has changed.
pub spec fn Pilot.has_only_dropped(self, was: Pilot, course: Course) -> Bool {
  self == Pilot { ..was, marks: @marks } and every target: Target {
    distance = @balloon.position.distance_to(course.position_of(target))
    if was.marks[Int(target)] is none and distance <= 3 {
      @marks[Int(target)] == points_at(distance)
    } else {
      @marks[Int(target)] == was.marks[Int(target)]
    }
  }
}

// These follow from the rule that `drop_marker` claims.
pub proof fn a_drop_scores_what_is_announced_once(was: Pilot, pilot: Pilot, course: Course) {
  require pilot.has_only_dropped(was, course)

  // The pilot gains just the points that everyone is told of, at a target that they hadn't marked.
  claim if was.next_mark(course) is some(mark) {
    mark.distance == was.balloon.position.distance_to(course.position_of(mark.target))
      and mark.distance <= reach
      and mark.points == points_at(mark.distance)
      and not was.has_marked(mark.target)
      and pilot.marks[Int(mark.target)] == mark.points
      and pilot.score() == was.score() + mark.points
  }

  // They lose no earlier points, and can't drop again from there.
  claim keeps_marks(was, pilot) and not pilot.can_score(course, min_points: 0)
}

// A drop is refused only if there's no marker to drop, or it's worth less than was asked for.
pub proof fn no_drop_that_scores_enough_is_refused(
  pilot: Pilot,
  course: Course,
  min_points: Points,
) {
  claim pilot.can_score(course, min_points)
    == (pilot.next_mark(course) is some(mark) and mark.points >= min_points)
}

// A computer pilot's whole turn. If it drops a marker, it does that first.
pub data Move { drops: Bool, order: Order }

pub spec fn Pilot.can_make(self, move: Move, course: Course) -> Bool {
  @balloon.obstacle_to(move.order) is none and if move.drops { @can_score(course, min_points: 0) }
}

// As for a person, there's no order to give after the last marker.
pub fn Pilot.make(edit self, move: Move, course: Course) -> Mark? {
  proved require @is_choosing(), @can_make(move, course)
  claim never panics
  claim @has_only_made(old self, move, course) and not @is_choosing()
  claim keeps_marks(old self, self)
  claim result == if move.drops { (old self).next_mark(course) } else { none }

  {
    mark = if move.drops { @drop_marker(course) } else { none }
    if @is_competing() { @give_order(move.order) }
    mark
  } catch Refusal(_) {
    panic("a computer pilot's move can be carried out")
  }
}

pub spec fn Pilot.has_only_made(self, was: Pilot, move: Move, course: Course) -> Bool {
  unordered = Pilot { ..self, order: none }
  (if move.drops { unordered.has_only_dropped(was, course) } else { unordered == was })
    and if @is_competing() { @order == move.order } else { @order is none }
}

// Points that have been scored are never changed or taken away.
pub spec fn keeps_marks(before: Pilot, after: Pilot) -> Bool {
  every i in 0..3 { before.marks[i] is none or after.marks[i] == before.marks[i] }
}

// Their points stand, and so does an order that they've given.
pub fn Pilot.leave(edit self, is_last_turn: Bool) {
  claim @has_only_left(old self)

  @presence = if is_last_turn and @order is not none { :finished } else { :withdrawn }
}

pub spec fn Pilot.has_only_left(self, was: Pilot) -> Bool {
  @has_left() and self == Pilot { ..was, presence: @presence }
}

pub fn Pilot.has_left(self) -> Bool { @presence != :present }

pub fn Pilot.has_withdrawn(self) -> Bool { @presence == :withdrawn }

// A pilot who has withdrawn, or has dropped every marker, only drifts along. Nobody waits for them.
pub fn Pilot.is_competing(self) -> Bool {
  not @has_withdrawn() and @marks.any(mark => mark is none)
}

pub fn Pilot.is_choosing(self) -> Bool { @is_competing() and @order is none }

// A pilot who gave no order holds.
pub fn Pilot.next_balloon(self, sky: Sky) -> Balloon { @balloon.after_turn(@order else :hold, sky) }

// What everyone learns by watching this pilot's coming drift.
pub fn Pilot.next_sighting(self, sky: Sky) -> Clue {
  claim is_true(result, sky)
  claim result == sighting(self, @next_balloon(sky), sky)

  region = @balloon.position.region()
  layer = @next_balloon(sky).layer
  :seen(region, band_of(layer), sky.wind(region, layer))
}

// Watching a drift shows its wind and its band, and never its layer.
pub spec fn sighting(before: Pilot, after: Balloon, sky: Sky) -> Clue {
  region = before.balloon.position.region()
  :seen(region, band_of(after.layer), sky.wind(region, after.layer))
}

// The pilot one turn later. They've felt the wind that carried them, and the one where they arrive.
pub fn Pilot.after_turn(self, sky: Sky, sightings: [Clue]) -> Pilot {
  proved require @notebook.is_true_of(sky), every clue in sightings { is_true(clue, sky) }
  claim result.notebook.is_true_of(sky)
  claim result.balloon == @next_balloon(sky) and result.order is none and result.marks == @marks
  claim result.name == @name and result.is_computer == @is_computer and result.presence == @presence
  claim result.log == @log + [leg_flown(self, result.balloon, sky)]
  claim every clue: Clue {
    result.notebook.clues.has(clue)
      == (@notebook.clues.has(clue) or feelings(self, result, sky).has(clue) or sightings.has(clue))
  }

  // The order of the clues shows in a notebook's entries, so it mustn't depend on a secret either.
  claim result.notebook.clues
    == recorded(recorded(@notebook.clues, feelings(self, result, sky)), sightings)

  balloon = @next_balloon(sky)
  region = @balloon.position.region()
  wind = sky.wind(region, balloon.layer)

  var notebook = @notebook
  notebook.record(:felt(region, balloon.layer, wind))
  notebook.record(felt_by(balloon, sky))
  spec felt = notebook.clues

  // This step makes the proof quicker and steadier.
  prove felt
    == recorded(@notebook.clues, feelings(self, Pilot { ..self, balloon, order: none }, sky))
  for at, clue in sightings {
    invariant notebook.clues == recorded(felt, sightings[..at])

    notebook.record(clue)
  }

  leg = Leg {
    band: band_of(balloon.layer),
    over: region,
    drift: wind,
    to: balloon.position,
    secrets: Secrets { order: @order, layer: balloon.layer, fuel: balloon.fuel },
  }

  Pilot { ..self, balloon, notebook, order: none, log: @log + [leg] }
}

pub spec fn leg_flown(before: Pilot, after: Balloon, sky: Sky) -> Leg {
  over = before.balloon.position.region()
  Leg {
    band: band_of(after.layer),
    over,
    drift: sky.wind(over, after.layer),
    to: after.position,
    secrets: Secrets { order: before.order, layer: after.layer, fuel: after.fuel },
  }
}

// In a turn, a pilot feels only their own layer: where the drift began, and where it ended.
pub spec fn feelings(before: Pilot, after: Pilot, sky: Sky) -> [Clue] {
  [
    feeling(sky, before.balloon.position.region(), after.balloon.layer),
    feeling(sky, after.balloon.position.region(), after.balloon.layer),
  ]
}

// All that rivals are told about a pilot in a turn.
pub data Appearance {
  name: Name,
  is_computer: Bool,
  position: Position,
  band: Band,
  last_drift: Wind?,  // the wind that carried them last turn
  is_choosing: Bool,
  has_left: Bool,
  marks: [Points?; 3],
  score: Size,
}

pub fn Pilot.appearance(self) -> Appearance {
  Appearance {
    name: @name,
    is_computer: @is_computer,
    position: @balloon.position,
    band: band_of(@balloon.layer),
    last_drift: @log.last()?.drift,
    is_choosing: @is_choosing(),
    has_left: @has_left(),
    marks: @marks,
    score: @score(),
  }
}
