// The terms that claims use to speak of a flight. Nothing here runs.
part of flight

spec fn Flight.pilot_named(self, name: Name) -> Pilot? {
  @pilots[try @pilots.find_where(pilot => pilot.name == name)]
}

pub spec fn Flight.has_pilot(self, name: Name) -> Bool { @pilot_named(name) is not none }

pub spec fn Flight.has_computer(self, name: Name) -> Bool {
  @pilot_named(name) is some(pilot) and pilot.is_computer
}

// Each pilot has a name of their own, and has either left or is in one of a contest's seats.
pub spec fn Flight.is_flown_by(self, seats: [(Name, Bool)]) -> Bool {
  every i, pilot in @pilots {
    (pilot.has_left() or seats.has((pilot.name, pilot.is_computer)))
      and every j in 0..i { @pilots[j].name != pilot.name }
  }
}

pub spec fn Flight.can_order(self, name: Name, order: Order) -> Bool {
  @pilot_named(name) is some(pilot)
    and pilot.is_choosing()
    and pilot.balloon.obstacle_to(order) is none
}

pub spec fn Flight.has_order(self, name: Name, order: Order) -> Bool {
  @pilot_named(name) is some(pilot) and pilot.order == order
}

pub spec fn Flight.can_score(self, name: Name, min_points: Points) -> Bool {
  @pilot_named(name) is some(pilot) and pilot.can_score(@course, min_points)
}

// The pilot may still score. This and `owes_order` are what `Pilot.is_competing` and
// `Pilot.is_choosing` are checked against, so they don't call them.
//
// It matters that this asks `has_withdrawn`, and not `has_left`: a pilot who left after their last
// order is still due a drop at the landing.
spec fn is_contender(pilot: Pilot) -> Bool { not pilot.has_withdrawn() and pilot.marks.has(none) }

// The pilot has yet to choose. Here `has_left` would give the same answer whenever there's a turn
// to fly, as `nobody_waits_for_a_pilot_who_has_left` proves.
spec fn owes_order(pilot: Pilot) -> Bool { is_contender(pilot) and pilot.order is none }

// There's a turn to fly, and a pilot who has yet to choose an order for it.
pub spec fn Flight.is_waiting(self) -> Bool {
  @turns_flown < turn_count and any pilot in @pilots { owes_order(pilot) }
}

pub spec fn Flight.is_waiting_for_person(self) -> Bool {
  @turns_flown < turn_count and any pilot in @pilots { not pilot.is_computer and owes_order(pilot) }
}

pub spec fn Flight.has_competing_person(self) -> Bool {
  any pilot in @pilots { not pilot.is_computer and is_contender(pilot) }
}

// Nobody is waiting for a computer pilot.
pub spec fn Flight.has_computer_orders(self) -> Bool {
  every pilot in @pilots { not (pilot.is_computer and pilot.is_choosing()) }
}

// The markers that these pilots' moves drop, in seat order.
spec fn marks_of(pilots: [Pilot], moves: [Move?], course: Course) -> [Mark] {
  last = pilots.last() else return []
  earlier = marks_of(pilots[..pilots.size - 1], moves, course)
  if moves.get(pilots.size - 1) is some(some(move))
      and move.drops
      and last.next_mark(course) is some(mark) {
    earlier + [mark]
  } else {
    earlier
  }
}

spec fn last_marks(pilots: [Pilot], course: Course) -> [Mark] {
  pilots.filter_map(pilot => if pilot.has_withdrawn() { none } else { pilot.next_mark(course) })
}

pub spec fn Flight.has_no_marker_to_drop(self) -> Bool {
  every pilot in @pilots {
    pilot.has_withdrawn() or not pilot.can_score(@course, min_points: 0)
  }
}

// Nothing about any person has changed since `earlier`.
pub spec fn Flight.has_people_of(self, earlier: Flight) -> Bool {
  @pilots.size == earlier.pilots.size
    and every i, was in earlier.pilots { was.is_computer or @pilots[i] == was }
}

// This is the same flight as `earlier`, in the same turn or the next, and it has lost no points,
// clues, legs or orders.
pub spec fn Flight.follows(self, earlier: Flight) -> Bool {
  @sky == earlier.sky
    and @course == earlier.course
    and @pilots.size == earlier.pilots.size
    and earlier.turns_flown <= @turns_flown <= earlier.turns_flown + 1
    and every i, was in earlier.pilots {
      pilot = @pilots[i]
      pilot.name == was.name
        and pilot.is_computer == was.is_computer
        and keeps_marks(was, pilot)
        and (every clue in was.notebook.clues { pilot.notebook.clues.has(clue) })
        and pilot.log.size == was.log.size + @turns_flown - earlier.turns_flown
        and (every at, leg in was.log { pilot.log[at] == leg })
        and if @turns_flown == earlier.turns_flown {
          pilot.balloon == was.balloon and (was.order is none or pilot.order == was.order)
        } else {
          (pilot.balloon.layer == was.balloon.layer + 1) == was.balloon.is_rising
            and (was.order is none or pilot.balloon == was.next_balloon(@sky))
        }
    }
}

spec fn movement(before: Pilot, after: Pilot) -> Offset {
  before.balloon.position.offset_to(after.balloon.position)
}
