// One game, from launch to landing. The sky and the pilots are private to this module, so the rest
// of the server knows only what's in a View or a log, until the flight is over.
part flight_terms, flight_leaving, flight_secrecy

import random
import ./balloon { Balloon, Order }
import ./command { Name }
import ./computer
import ./course { Course, Points, Target }
import ./land { Offset, Region }
import ./leg { Leg, have_same_track }
import ./notebook { Clue, feeling, recorded }
import ./pilot { Appearance, Mark, Move, Pilot, feelings, keeps_marks, leg_flown, sighting }
import ./refusal { Refusal }
import ./sky { Sky, top_layer }

pub const turn_count = 24

pub type Flight {
  seed: Int,
  sky: Sky,
  course: Course,
  pilots: List<Pilot>,
  pub readonly turns_flown: Size = 0,
}
  // Every clue in every notebook is true.
  claim every pilot in @pilots { pilot.notebook.is_true_of(@sky) }
  // Each pilot has felt the wind where they are.
  claim every pilot in @pilots {
    pilot.notebook.clues.has(feeling(@sky, pilot.balloon.position.region(), pilot.balloon.layer))
  }
  // A pilot who has finished has no order left to give.
  claim every pilot in @pilots {
    if pilot.presence == :finished { @turns_flown + Int(pilot.order is not none) >= turn_count }
  }
  // The seed, the winds and the targets stay as they were at the launch.
  claim every method {
    @seed == old @seed and @sky == old @sky and @course == old @course
  }
  // Nothing changes a marker's points once it's dropped.
  claim every method {
    @pilots.size == (old @pilots).size
      and every i in 0..@pilots.size { keeps_marks((old @pilots)[i], @pilots[i]) }
  }
  // The pilots keep their places, and one who has left stays gone.
  claim every method {
    every i, was in old @pilots {
      @pilots[i].name == was.name
        and @pilots[i].is_computer == was.is_computer
        and if was.has_left() { @pilots[i].has_left() }
    }
  }
  claim every method {
    every name: Name {
      @has_pilot(name) == (old self).has_pilot(name)
        and @has_computer(name) == (old self).has_computer(name)
    }
  }
  // Between turns no balloon moves, no notebook or log changes, and no accepted order is taken
  // back.
  claim every method except [fly_turn] {
    @turns_flown == old @turns_flown and every i, was in old @pilots {
      @pilots[i].balloon == was.balloon
        and @pilots[i].notebook == was.notebook
        and @pilots[i].log == was.log
        and (was.order is none or @pilots[i].order == was.order)
    }
  }

// Everyone launches from the same square and layer, so that no place in the list is luckier.
// `computers` says which of the names are computer pilots.
pub fn Flight.new(seed: Int, names: [Name], computers: [Name] = []) -> Flight {
  claim if names.size > 0 { result.is_waiting() }
  claim every name in names {
    if not computers.has(name) { result.is_waiting_for_person() }
  }

  claim result.seed == seed
    and result.turns_flown == 0
    and result.pilots.map(pilot => pilot.name) == names
  claim every pilot in result.pilots {
    pilot.balloon == Balloon(result.course.launch)
      and pilot.is_computer == computers.has(pilot.name)
      and pilot.is_choosing()
      and pilot.score() == 0
      and pilot.log.is_empty()
      and pilot.notebook.clues == [feeling(result.sky, result.course.launch.region(), 3)]
  }

  var rng = random.new(seed)
  sky = Sky.generate(edit rng)
  course = Course.generate(edit rng)
  pilots = names.map(name => Pilot.launch(name, course.launch, sky, computers.has(name)))

  // This names the pilot who's awaited, which spares the prover a long search.
  prove if names.size > 0 { pilots[0].is_choosing() and pilots[0].marks[0] is none }
  Flight { seed, sky, course, pilots }
}

fn Flight.index_of(self, name: Name) -> Size {
  proved require @has_pilot(name)
  claim result < @pilots.size and @pilots[result].name == name

  @pilots.find_where(pilot => pilot.name == name) else panic("only a flight's pilots play in it")
}

pub fn Flight.give_order(edit self, name: Name, order: Order) fails Refusal {
  proved require @has_pilot(name)

  // An order that can be carried out is accepted, and is kept for that pilot alone.
  spec at = old @index_of(name)
  spec was = (old @pilots)[at]
  claim succeeds == (was.is_choosing() and was.balloon.obstacle_to(order) is none)
  claim if succeeds { @pilots[at].has_only_ordered(was, order) } else { self == old self }
  claim @pilots == (old @pilots).with_item_at(at, @pilots[at])

  @pilots[@index_of(name)].give_order(order)
}

pub fn Flight.drop_marker(edit self, name: Name, min_points: Points = 0) -> Mark fails Refusal {
  proved require @has_pilot(name)
  spec at = old @index_of(name)
  spec was = (old @pilots)[at]
  claim succeeds == was.can_score(@course, min_points)
  claim if succeeds { was.next_mark(@course) == result } else { self == old self }
  claim if succeeds { @pilots[at].has_only_dropped(was, @course) }
  claim @pilots == (old @pilots).with_item_at(at, @pilots[at])

  // A marker is never spent for less than its pilot asked for.
  claim self == old self or @pilots[at].score() >= was.score() + min_points

  @pilots[@index_of(name)].drop_marker(@course, min_points)
}

// Each computer pilot that has yet to choose drops a marker if it wants to, and gives its order.
pub fn Flight.play_computers(edit self) -> List<Mark> {
  claim never panics
  claim terminates
  claim @has_computer_orders()
  claim if (old self).is_waiting_for_person() { @is_waiting() }

  // It makes the move that it chose from its own view, and no person is touched.
  claim every seat, was in old @pilots {
    if (old self).computer_move(seat) is some(move) {
      was.is_computer and @pilots[seat].has_only_made(was, move, @course)
    } else {
      @pilots[seat] == was
    }
  }

  claim result == marks_of(old @pilots, (old self).computer_moves(), @course)

  moves = @computer_moves()
  var marks = List<Mark>()
  for seat, edit pilot in @pilots {
    if moves[seat] is some(move) and pilot.make(move, @course) is some(mark) { marks.push(mark) }
  }

  marks
}

fn Flight.computer_moves(self) -> List<Move?> {
  claim result.size == @pilots.size and every seat, move in result { move == @computer_move(seat) }

  List.filled_by(@pilots.size, seat => @computer_move(seat))
}

fn Flight.computer_move(self, seat: Size) -> Move? {
  require seat < @pilots.size
  claim never panics
  claim terminates
  claim (result is not none) == (@pilots[seat].is_computer and @pilots[seat].is_choosing())
  claim if result is some(move) { @pilots[seat].can_make(move, @course) }

  if not @pilots[seat].is_computer or not @pilots[seat].is_choosing() { return none }
  computer.choose(@view_from(seat), seat)
}

pub fn Flight.leave(edit self, name: Name) {
  proved require @has_pilot(name)
  spec at = old @index_of(name)
  spec was = (old @pilots)[at]
  claim @pilots[at].has_only_left(was)
  claim @pilots[at].has_withdrawn() == (@turns_flown != 23 or was.order is none)
  claim @pilots == (old @pilots).with_item_at(at, @pilots[at])

  @pilots[@index_of(name)].leave(is_last_turn: @turns_flown == turn_count - 1)
}

// For the landing: each pilot who hasn't withdrawn drops a marker, if it would score.
pub fn Flight.drop_last_markers(edit self) -> List<Mark> {
  claim @has_no_marker_to_drop()
  claim if (old self).is_over() { @is_over() }
  claim result == last_marks(old @pilots, @course)
  claim every i, was in old @pilots {
    if was.has_withdrawn() { @pilots[i] == was } else { @pilots[i].has_only_dropped(was, @course) }
  }

  var marks = List<Mark>()
  for at, edit pilot in @pilots {
    invariant marks == last_marks((old @pilots)[..at], @course)

    if pilot.has_withdrawn() { continue }
    marks.push(pilot.drop_marker(@course) catch Refusal(_) { continue })
  }

  marks
}

pub fn Flight.has_all_orders(self) -> Bool {
  claim result == every pilot in @pilots { not owes_order(pilot) }

  not @pilots.any(pilot => pilot.is_choosing())
}

pub fn Flight.is_over(self) -> Bool {
  claim result == (@turns_flown >= 24 or every pilot in @pilots { not is_contender(pilot) })

  @turns_flown >= turn_count or not @pilots.any(pilot => pilot.is_competing())
}

// A person who hasn't withdrawn has a marker left, and a turn to use it in.
pub fn Flight.has_turn_for_person(self) -> Bool {
  claim result == (@turns_flown < 24 and @has_competing_person())

  @turns_flown < turn_count and @pilots.any(pilot => pilot.is_competing() and not pilot.is_computer)
}

// Carries out everyone's order at once.
pub fn Flight.fly_turn(edit self) {
  claim @pilots.size == (old @pilots).size and @turns_flown == old @turns_flown + 1
  claim @is_over() or @is_waiting()
  claim @has_competing_person() == (old self).has_competing_person()
  claim if @has_turn_for_person() { @is_waiting_for_person() }
  claim every pilot in @pilots { pilot.order is none }
  claim every i in 0..@pilots.size {
    @pilots[i].balloon == (old @pilots)[i].next_balloon(old @sky)
  }

  // A turn drops no marker, and makes nobody leave.
  claim every i, was in old @pilots {
    @pilots[i].marks == was.marks and @pilots[i].presence == was.presence
  }

  // A balloon climbs now if, and only if, it burned last turn. A new burn is kept for the next.
  claim every i, was in old @pilots {
    (@pilots[i].balloon.layer == was.balloon.layer + 1) == was.balloon.is_rising
      and @pilots[i].balloon.is_rising == (was.order == :burn)
  }

  // Balloons that drift in the same layer, from the same region, move by the same amount.
  claim every i in 0..@pilots.size {
    every j in 0..@pilots.size {
      if @pilots[i].balloon.layer == @pilots[j].balloon.layer
          and (old @pilots)[i].balloon.position.region()
            == (old @pilots)[j].balloon.position.region() {
        movement((old @pilots)[i], @pilots[i]) == movement((old @pilots)[j], @pilots[j])
      }
    }
  }

  // Each log keeps its legs, and gains the one that was just flown.
  claim every i, was in old @pilots {
    @pilots[i].log == was.log + [leg_flown(was, @pilots[i].balloon, @sky)]
  }

  // The drift that's logged, and so reported in the next turn, is the one that the balloon made.
  claim every i, was in old @pilots {
    @pilots[i].log.last()?.drift.drift() == movement(was, @pilots[i])
  }

  // A notebook keeps its clues, and gains just what its pilot felt and the drifts that all could
  // see.
  claim every i, was in old @pilots {
    every clue: Clue {
      @pilots[i].notebook.clues.has(clue)
        == (was.notebook.clues.has(clue)
          or feelings(was, @pilots[i], @sky).has(clue)
          or any j, rival in old @pilots { clue == sighting(rival, @pilots[j].balloon, @sky) })
    }
  }

  sightings = @pilots.map(pilot => pilot.next_sighting(@sky))
  @pilots = @pilots.map(pilot => pilot.after_turn(@sky, sightings))
  @turns_flown += 1
}

// All that one pilot may know. `pilots` has everyone in the order that they joined, `own` included.
pub data View { turns_flown: Size, course: Course, own: Pilot, pilots: List<Appearance> }

pub fn Flight.view(self, name: Name) -> View {
  proved require @has_pilot(name)
  claim result.own.name == name and @pilots.has(result.own)
  claim result.pilots == @pilots.map(pilot => pilot.appearance())

  // The notebook that a pilot is shown never rules out the true wind.
  claim every region: Region {
    every layer in 1..=top_layer {
      result.own.notebook.entry(region, layer).allows(@sky.wind(region, layer))
    }
  }

  // And it has the wind at their own height.
  claim result.own.notebook.entry(result.own.balloon.position.region(), result.own.balloon.layer)
    == :known(@sky.wind(result.own.balloon.position.region(), result.own.balloon.layer))

  @view_from(@index_of(name))
}

fn Flight.view_from(self, seat: Size) -> View {
  View {
    turns_flown: @turns_flown,
    course: @course,
    own: @pilots[seat],
    pilots: @pilots.map(pilot => pilot.appearance()),
  }
}

// A pilot's log, as `viewer` may read it.
pub fn Flight.log(self, viewer: Name, name: Name) -> List<Leg> fails Refusal {
  claim succeeds == @has_pilot(name)

  // A pilot reads all of their own log. A rival reads the true track, and no secret.
  claim if succeeds and @pilot_named(name) is some(pilot) {
    if name == viewer {
      result == pilot.log
    } else {
      have_same_track(result, pilot.log) and every leg in result { leg.secrets is none }
    }
  }

  pilot = @pilots.first_where(pilot => pilot.name == name) else fail Refusal.no_such_pilot
  if name == viewer { pilot.log } else { pilot.log.map(leg => leg.without_secrets()) }
}

// What everyone is told afterward.
pub data Outcome { seed: Int, sky: Sky, pilots: List<Appearance> }

pub fn Flight.outcome(self) -> Outcome? {
  claim (result is not none) == @is_over()
  claim if result is some(outcome) {
    outcome.seed == @seed
      and outcome.sky == @sky
      and outcome.pilots == @pilots.map(pilot => pilot.appearance())
      and every i, pilot in @pilots {
        outcome.pilots[i].name == pilot.name and outcome.pilots[i].score == pilot.score()
      }
  }

  if not @is_over() { return none }
  Outcome { seed: @seed, sky: @sky, pilots: @pilots.map(pilot => pilot.appearance()) }
}

// Those with the top score share the win, unless nobody scored.
pub fn Outcome.winners(self) -> List<Appearance> {
  claim every pilot: Appearance {
    result.has(pilot)
      == (@pilots.has(pilot)
        and pilot.score > 0
        and not any rival in @pilots { rival.score > pilot.score })
  }

  @pilots.filter(pilot => pilot.score > 0 and @pilots.all(rival => rival.score <= pilot.score))
}
