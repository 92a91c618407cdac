// Proves that a flight keeps its secrets. Nothing calls this code.
//
// Take two flights that differ only in what's hidden from one pilot, the viewer: the seed, the
// winds, and each rival's order, fuel, notebook, coming lift and layer within a band, in this turn
// or an earlier one. They give the viewer the same view, the same logs and the same answers. After
// any step they still differ only in what's hidden, as long as the drifts that the viewer watches
// and the winds that they feel are the same.
part of flight

pub spec fn Flight.looks_like(self, other: Flight, viewer: Name) -> Bool {
  @turns_flown == other.turns_flown
    and @course == other.course
    and @pilots.size == other.pilots.size
    and every i in 0..@pilots.size {
      look_alike(@pilots[i], other.pilots[i])
        and if @pilots[i].name == viewer { @pilots[i] == other.pilots[i] }
    }
}

// This lists what's public. It doesn't use Appearance, or a secret that's added there would count.
spec fn look_alike(a: Pilot, b: Pilot) -> Bool {
  a.name == b.name
    and a.is_computer == b.is_computer
    and a.balloon.position == b.balloon.position
    and share_a_band(a.balloon, b.balloon)
    and (a.order is none) == (b.order is none)
    and a.marks == b.marks
    and a.presence == b.presence
    and have_same_track(a.log, b.log)
}

spec fn share_a_band(a: Balloon, b: Balloon) -> Bool { (a.layer + 1) / 2 == (b.layer + 1) / 2 }

pub proof fn a_view_shows_no_secret(a: Flight, b: Flight, viewer: Name) {
  require a.looks_like(b, viewer), a.has_pilot(viewer)
  claim if a.view(viewer) returns view_a and b.view(viewer) returns view_b { view_a == view_b }
  claim a.has_all_orders() == b.has_all_orders() and a.is_over() == b.is_over()
  claim a.has_turn_for_person() == b.has_turn_for_person()

  // This step makes the proof quicker and steadier.
  prove every i in 0..a.pilots.size {
    a.pilots[i].log.last()?.drift == b.pilots[i].log.last()?.drift
  }
}

pub fn a_log_shows_no_secret(a: Flight, b: Flight, viewer: Name, name: Name) -> ProofOnly<Bool>
    fails nothing {
  proved require a.looks_like(b, viewer)
  claim result

  proof_only(a.reply_to_log(viewer, name) == b.reply_to_log(viewer, name))
}

type LogReply = shown(List<Leg>) | refused(Refusal)

fn Flight.reply_to_log(self, viewer: Name, name: Name) -> LogReply {
  :shown(@log(viewer, name) catch Refusal(refusal) { return :refused(refusal) })
}

pub proof fn a_launch_shows_only_the_course_and_one_wind(
  seed_a: Int,
  seed_b: Int,
  names: [Name],
  computers: [Name],
  viewer: Name,
) {
  spec a = Flight(seed_a, names, computers)
  spec b = Flight(seed_b, names, computers)
  spec region = a.course.launch.region()
  claim if a.course == b.course and a.sky.wind(region, 3) == b.sky.wind(region, 3) {
    a.looks_like(b, viewer)
  }
}

// A rival's refusal goes to that rival alone, so this is about any two orders that are accepted.
pub fn a_rivals_order_shows_no_secret(
  edit a: Flight,
  edit b: Flight,
  viewer: Name,
  rival: Name,
  order_a: Order,
  order_b: Order,
) -> ProofOnly<Bool> fails nothing {
  proved require a.looks_like(b, viewer), a.has_pilot(rival), rival != viewer
  claim result

  a.give_order(rival, order_a) catch Refusal(_) { return proof_only(true) }
  b.give_order(rival, order_b) catch Refusal(_) { return proof_only(true) }
  proof_only(a.looks_like(b, viewer))
}

pub fn an_own_order_shows_no_secret(
  edit a: Flight,
  edit b: Flight,
  viewer: Name,
  order: Order,
) -> ProofOnly<Bool> fails nothing {
  proved require a.looks_like(b, viewer), a.has_pilot(viewer)
  claim result

  refusal_a = a.refusal_of(viewer, order)
  refusal_b = b.refusal_of(viewer, order)
  proof_only(refusal_a == refusal_b and a.looks_like(b, viewer))
}

fn Flight.refusal_of(edit self, name: Name, order: Order) -> Refusal? {
  proved require @has_pilot(name)

  @give_order(name, order) catch Refusal(refusal) { return refusal }
  none
}

type DropReply = dropped(Mark) | refused(Refusal)

pub fn a_drop_shows_no_secret(
  edit a: Flight,
  edit b: Flight,
  viewer: Name,
  dropper: Name,
  min_points: Points,
) -> ProofOnly<Bool> fails nothing {
  proved require a.looks_like(b, viewer), a.has_pilot(dropper)
  claim result

  // The same pilot drops in both.
  prove a.pilots.find_where(pilot => pilot.name == dropper)
    == b.pilots.find_where(pilot => pilot.name == dropper)
  reply_a = a.reply_to_drop(dropper, min_points)
  reply_b = b.reply_to_drop(dropper, min_points)

  // This step makes the proof quicker and steadier.
  prove reply_a == reply_b
  proof_only(reply_a == reply_b and a.looks_like(b, viewer))
}

fn Flight.reply_to_drop(edit self, name: Name, min_points: Points) -> DropReply {
  proved require @has_pilot(name)

  :dropped(@drop_marker(name, min_points) catch Refusal(refusal) { return :refused(refusal) })
}

// A computer pilot chooses the same move, whatever is hidden from a person in its seat.
pub proof fn a_computer_pilot_knows_no_secret(a: Flight, b: Flight, seat: Size) {
  require seat < a.pilots.size, a.looks_like(b, a.pilots[seat].name)
  claim a.computer_move(seat) == b.computer_move(seat)
}

// The viewer may be a person or a computer pilot. As with a person, they see whether a rival drops.
pub fn computer_moves_show_only_their_drops(
  edit a: Flight,
  edit b: Flight,
  viewer: Name,
) -> ProofOnly<Bool> fails nothing {
  proved require a.looks_like(b, viewer)
  proved require every seat, pilot in a.pilots {
    if pilot.name != viewer { a.computer_move(seat)?.drops == b.computer_move(seat)?.drops }
  }

  claim result

  proof marks_are_public(a.pilots, b.pilots, a.computer_moves(), b.computer_moves(), a.course)
  marks_a = a.play_computers()
  marks_b = b.play_computers()
  prove every i in 0..a.pilots.size {
    every target: Target {
      a.pilots[i].marks[Int(target)] == b.pilots[i].marks[Int(target)]
    }
  }

  proof_only(marks_a == marks_b and a.looks_like(b, viewer))
}

proof fn marks_are_public(
  a: [Pilot],
  b: [Pilot],
  moves_a: [Move?],
  moves_b: [Move?],
  course: Course,
) {
  require a.size == b.size, a.size <= moves_a.size, a.size <= moves_b.size
  require every i in 0..a.size {
    look_alike(a[i], b[i]) and moves_a[i]?.drops == moves_b[i]?.drops
  }

  claim marks_of(a, moves_a, course) == marks_of(b, moves_b, course)

  // By induction, leaving off the last pilot.
  if a.size > 0 {
    marks_are_public(a[..a.size - 1], b[..b.size - 1], moves_a, moves_b, course)
  }
}

pub fn leaving_shows_no_secret(
  edit a: Flight,
  edit b: Flight,
  viewer: Name,
  leaver: Name,
) -> ProofOnly<Bool> fails nothing {
  proved require a.looks_like(b, viewer), a.has_pilot(leaver)
  claim result

  a.leave(leaver)
  b.leave(leaver)
  proof_only(a.looks_like(b, viewer))
}

// What a turn is meant to show: the band and the wind of each drift, and the wind that the viewer
// feels on arriving.
pub spec fn Flight.drifts_like(self, other: Flight, viewer: Name) -> Bool {
  @pilots.size == other.pilots.size and every i in 0..@pilots.size {
    a = @pilots[i].next_balloon(@sky)
    b = other.pilots[i].next_balloon(other.sky)
    from = @pilots[i].balloon.position.region()
    to = a.position.region()
    share_a_band(a, b)
      and @sky.wind(from, a.layer) == other.sky.wind(from, b.layer)
      and if @pilots[i].name == viewer { @sky.wind(to, a.layer) == other.sky.wind(to, b.layer) }
  }
}

pub fn a_turn_shows_only_its_drifts(edit a: Flight, edit b: Flight, viewer: Name) -> ProofOnly<Bool>
    fails nothing {
  proved require a.looks_like(b, viewer), a.drifts_like(b, viewer)
  claim result

  spec (was_a, was_b) = (a, b)
  spec sightings = a.pilots.map(pilot => pilot.next_sighting(a.sky))
  prove sightings == b.pilots.map(pilot => pilot.next_sighting(b.sky))
  a.fly_turn()
  b.fly_turn()
  prove every i in 0..a.pilots.size { a.pilots[i].balloon.position == b.pilots[i].balloon.position }

  prove every i in 0..a.pilots.size {
    if a.pilots[i].name == viewer {
      feelings(was_a.pilots[i], a.pilots[i], a.sky) == feelings(was_b.pilots[i], b.pilots[i], b.sky)
    }
  }

  // These two steps make the next one quicker and steadier.
  prove every i, was in was_a.pilots {
    a.pilots[i].notebook.clues
      == recorded(recorded(was.notebook.clues, feelings(was, a.pilots[i], a.sky)), sightings)
  }

  prove every i, was in was_b.pilots {
    b.pilots[i].notebook.clues
      == recorded(recorded(was.notebook.clues, feelings(was, b.pilots[i], b.sky)), sightings)
  }

  prove every i in 0..a.pilots.size {
    if a.pilots[i].name == viewer { a.pilots[i].notebook.clues == b.pilots[i].notebook.clues }
  }

  // This step makes the proof quicker and steadier.
  prove every i in 0..a.pilots.size { have_same_track(a.pilots[i].log, b.pilots[i].log) }
  proof_only(a.looks_like(b, viewer))
}

// The landing shows the seed and the winds. It still shows none of a rival's secrets.
pub fn a_landing_shows_only_the_sky(edit a: Flight, edit b: Flight, viewer: Name) -> ProofOnly<Bool>
    fails nothing {
  proved require a.looks_like(b, viewer), a.seed == b.seed, a.sky == b.sky
  claim result

  // Which markers fall depends only on what's public.
  proof last_marks_are_public(a.pilots, b.pilots, a.course)
  marks_a = a.drop_last_markers()
  marks_b = b.drop_last_markers()
  prove every i in 0..a.pilots.size { a.pilots[i].marks == b.pilots[i].marks }
  prove a.looks_like(b, viewer)
  proof_only(marks_a == marks_b and a.outcome() == b.outcome())
}

proof fn last_marks_are_public(a: [Pilot], b: [Pilot], course: Course) {
  require a.size == b.size, every i in 0..a.size { look_alike(a[i], b[i]) }
  claim last_marks(a, course) == last_marks(b, course)

  // By induction, leaving off the last pilot.
  if a.size > 0 {
    last_marks_are_public(a[..a.size - 1], b[..b.size - 1], course)
  }
}
