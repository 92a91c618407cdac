// One contest: the people and computer pilots in it, their flight if they're in the air, and who's
// told what.
part contest_terms

import ./balloon { Order }
import ./chart
import ./command { Action, Name }
import ./course { Points }
import ./flight { Flight, View, turn_count }
import ./member { Member, Outbox }
import ./pilot { Mark }
import ./refusal { Refusal }
import ./report

const min_pilots = 2
const max_pilots = 8

pub type Contest {
  turn_time: Duration,
  members: List<Member> = [],
  flight: Flight? = none,
  deadline: MonotonicTime? = none,  // for the orders of the flight's current turn
}
  // There are at most eight members, each with a name of their own.
  claim @members.size <= 8
  claim every i in 0..@members.size {
    every j in 0..i { @members[i].name != @members[j].name }
  }
  // Computer pilots never have a contest to themselves.
  claim @members.is_empty() or any member in @members { not member.is_computer }
  // Every member flies in the flight, as what they are, and only a flight has a deadline.
  claim if @flight is some(flight) {
    every member in @members {
      flight.has_pilot(member.name) and flight.has_computer(member.name) == member.is_computer
    }
  } else {
    @deadline is none
  }
  // A deadline is for one of the 24 turns.
  claim if @deadline is not none and @flight is some(flight) { flight.turns_flown < turn_count }
  // Seats change only by joining, leaving, inviting and dismissing.
  claim every method except [join, invite, seat, leave, dismiss] { @seats() == old @seats() }
  // Nothing leaves a flight stuck.
  claim every method {
    if (old self).is_live() { @is_live() }
  }
  // A flight isn't swapped for another or set back, and it ends only by landing, or with nobody in
  // the contest.
  claim every method {
    if old @flight is some(was) and @flight is some(flight) { flight.follows(was) }
  }
  claim every method except [land] {
    if old @flight is not none and @flight is none { Contest.land called or @members.is_empty() }
  }
  // Nothing that a player does gives a turn more time, or less.
  claim every method except [begin_turn] {
    if @turns_flown() is not none and @turns_flown() == (old self).turns_flown() {
      @deadline == old @deadline
    }
  }

pub fn Contest.new(turn_time: Duration) -> Contest {
  claim result.is_live()

  Contest { turn_time }
}

pub fn Contest.is_empty(self) -> Bool { @members.is_empty() }

fn Contest.has_member(self, name: Name) -> Bool { @members.any(member => member.name == name) }

fn Contest.has_person(self, name: Name) -> Bool {
  @members.any(member => member.name == name and not member.is_computer)
}

pub fn Contest.join(edit self, name: Name) fails Refusal {
  claim never panics
  claim succeeds == (old self).can_seat(name)
  claim if succeeds { @seats() == old @seats() + [(name, false)] } else { self == old self }

  @seat(Member { name })
}

pub fn Contest.invite(edit self, name: Name) fails Refusal {
  require not @is_empty()
  claim never panics
  claim succeeds == (old self).can_seat(name)
  claim if succeeds { @seats() == old @seats() + [(name, true)] } else { self == old self }

  @seat(Member { name, is_computer: true })
}

fn Contest.seat(edit self, member: Member) fails Refusal {
  proved require not member.is_computer or not @is_empty()

  if @flight is not none { fail Refusal.in_flight }
  if @has_member(member.name) { fail Refusal.name_taken }
  if @members.size >= max_pilots { fail Refusal.contest_full }
  @members.push(member)
  @tell_everyone("{member.name} joined. {@roll_call()}\n")
}

pub fn Contest.dismiss(edit self, name: Name) fails Refusal {
  claim never panics
  claim succeeds == (old @flight is none and (old @seats()).has((name, true)))
  claim if succeeds { @seats() == (old self).seats_without(name) } else { self == old self }

  if @flight is not none { fail Refusal.in_flight }
  if not @has_member(name) or @has_person(name) { fail Refusal.no_such_computer }
  @members.retain(member => member.name != name)
  @tell_everyone("{name} left. {@roll_call()}\n")
}

pub fn Contest.leave(edit self, name: Name) {
  require @has_person(name)
  claim never panics

  // Only this player loses their seat, unless the rest are all computer pilots.
  spec rest = (old self).seats_without(name)
  claim @is_empty() == every seat in rest { seat.1 }
  claim @is_empty() or @seats() == rest

  claim before Flight.fly_turn(flight) { flight.has_all_orders() }

  // The contest ends with its last person, so there's nobody to fly the rest for.
  if @members.all(member => member.is_computer or member.name == name) {
    self = Contest(@turn_time)
    return
  }

  @members.retain(member => member.name != name)
  @tell_everyone("{name} left. {@roll_call()}\n")
  if edit @flight is some(flight) { flight.leave(name) }
  @end_turn_if_ready()
}

pub fn Contest.act(edit self, name: Name, action: Action) fails Refusal {
  require @has_person(name)
  claim never panics
  claim succeeds == (old self).allows(name, action)
  claim if fails { self == old self }

  // The order that's kept, or flown at once, is the one that the player gave.
  claim if succeeds and action is :order(order) and @turns_flown() == old @turns_flown() {
    @flight is some(flight) and flight.has_order(name, order)
  }

  claim before Flight.fly_turn(flight) {
    if action is :order(order) { flight.has_order(name, order) }
  }

  // Nobody orders or drops for a rival, or without asking to.
  claim before Flight.give_order(_, pilot, order) { pilot == name and action == :order(order) }
  claim before Flight.drop_marker(_, pilot, points) { pilot == name and action == :drop(points) }

  // Asking changes nothing but the asker's outbox, which gets what they may read.
  claim if succeeds and old @flight is some(flight) {
    match action {
      :look => @has_only_told(old self, name, report.turn(flight.view(name)))
      :notebook => @has_only_told(old self, name, report.notebook(flight.view(name).own.notebook))
      :log(named) => {
        pilot = named else name
        @has_only_told(old self, name, report.log(pilot, flight.log(name, pilot)))
      }
      :start(_) | :order(_) | :drop(_) => true
    }
  }

  // An order tells rivals that the pilot has chosen, and not what.
  claim if succeeds and action is :order(_) {
    @has_announced(old self, "{name} has chosen.\n", except: name)
  }

  // No player can cut a rival's turn short.
  claim before Flight.fly_turn(flight) { flight.has_all_orders() }

  match action {
    :start(seed) => @start(name, seed)
    :order(order) => @give_order(name, order)
    :drop(min_points) => @drop_marker(name, min_points)
    :look => @tell(name, report.turn(@view(name)))
    :notebook => @tell(name, report.notebook(@view(name).own.notebook))
    :log(pilot) => @show_log(name, pilot else name)
  }
}

// Whoever knows the seed can know the winds. So a random one is kept secret, and everyone is told
// about a chosen one.
fn Contest.start(edit self, name: Name, chosen_seed: Int?) fails Refusal {
  // Unless a seed was chosen, each flight gets a new one, drawn from too many to search.
  claim before Flight.new(seed, _, _) {
    if chosen_seed is some(chosen) {
      seed == chosen
    } else {
      last Random.below(limit) returned drawn and limit >= 1 << 62 and seed == drawn
    }
  }

  if @flight is not none { fail Refusal.in_flight }
  if @members.size < min_pilots { fail Refusal.too_few_pilots }

  seed = chosen_seed else Random.below(Int.max_value())
  computers = @members.filter(member => member.is_computer).map(member => member.name)
  prove every member in @members { computers.has(member.name) == member.is_computer }
  @flight = Flight(seed, @members.map(member => member.name), computers)
  prove @flight is some(launched)
    and launched.is_waiting_for_person()
    and launched.is_flown_by(@seats())
  sky = if chosen_seed is none { "an unknown sky" } else { "a sky of their choice, seed {seed}" }
  @tell_everyone("{name} launched the balloons into {sky}.\n{chart.legend}")
  @tell_everyone("You have {@turn_time} for each order, or else you hold.\n")
  @begin_turn()
}

fn Contest.give_order(edit self, name: Name, order: Order) fails Refusal {
  proved require @has_person(name)
  claim before Flight.fly_turn(flight) { flight.has_order(name, order) and flight.has_all_orders() }
  claim if succeeds {
    @has_announced(old self, "{name} has chosen.\n", except: name)
  }

  edit flight = @flight else fail Refusal.not_in_flight
  prove not flight.has_computer(name)
  flight.give_order(name, order)
  prove flight.has_competing_person()
  @tell_apart(name, own: "You chose to {order.name}.\n", rivals: "{name} has chosen.\n")
  @end_turn_if_ready()
}

fn Contest.drop_marker(edit self, name: Name, min_points: Points) fails Refusal {
  proved require @has_member(name)
  claim if succeeds {
    last Flight.drop_marker(_, dropper, _) returned mark
      and dropper == name
      and @has_announced(old self, report.mark(mark), except: none)
  }

  edit flight = @flight else fail Refusal.not_in_flight
  mark = flight.drop_marker(name, min_points)
  @tell_everyone(report.mark(mark))
  @end_turn_if_ready()
}

fn Contest.show_log(edit self, name: Name, pilot: Name) fails Refusal {
  proved require @has_member(name)

  flight = @flight else fail Refusal.not_in_flight
  @tell(name, report.log(pilot, flight.log(name, pilot)))
}

fn Contest.end_turn_if_ready(edit self) {
  claim never panics
  claim before Flight.fly_turn(ready) {
    ready.has_all_orders()
      and old @flight is some(was)
      and if was.has_competing_person() { ready == was }
  }

  claim if (old self).is_in_step() and (old self).has_computer_orders() { @is_live() }
  claim @seats() == old @seats()
  claim if @flight is not none {
    if @turns_flown() == old @turns_flown() { self == old self } else { @has_shown_turn(old self) }
  }

  flight = @flight else return
  if not flight.has_turn_for_person() { @land() } else if flight.has_all_orders() { @end_turn() }
}

pub fn Contest.is_overdue(self, now: MonotonicTime) -> Bool {
  @deadline is some(deadline) and now >= deadline
}

pub fn Contest.end_turn_if_overdue(edit self, now: MonotonicTime) {
  claim never panics

  // At its deadline a turn is flown, whoever is silent. Until then nothing happens.
  claim if old @deadline is some(deadline) and now >= deadline {
    @flight is none or (old @turns_flown() is some(flown) and @turns_flown() == flown + 1)
  } else {
    self == old self
  }

  if not @is_overdue(now) { return }
  @tell_everyone("Time's up. Anyone who hasn't chosen holds.\n")
  @end_turn()
}

fn Contest.begin_turn(edit self) {
  proved require @turns_flown() is some(flown) and flown < turn_count
  claim never panics
  claim if old @flight is some(was)
      and was.is_flown_by(old @seats())
      and was.is_waiting_for_person() {
    @is_live()
  }

  claim old @flight is some(was) and @flight is some(flight) and flight.has_people_of(was)
  claim last Clock.monotonic() returned now and @deadline == now + @turn_time
  claim @deadline is not none and @turns_flown() == old @turns_flown() and @seats() == old @seats()
  claim @has_computer_orders() and @has_shown_turn(old self)

  edit flight = @flight else panic("a turn is part of a flight")
  drops = report.marks(flight.play_computers())
  @deadline = Clock.monotonic() + @turn_time
  for edit member in @members {
    if member.is_computer { continue }
    member.tell(drops)
    member.tell(report.turn(flight.view(member.name)))
  }
}

fn Contest.end_turn(edit self) {
  proved require @turns_flown() is some(flown) and flown < turn_count
  claim never panics
  claim before Flight.fly_turn(ready) {
    old @flight is some(was)
      and (ready == was or (ready.has_all_orders() and not was.has_competing_person()))
  }

  claim if (old self).is_in_step() { @is_live() }
  claim @flight is none or (old @turns_flown() is some(flown) and @turns_flown() == flown + 1)
  claim @seats() == old @seats()
  claim if @flight is not none { @has_shown_turn(old self) }

  @deadline = none
  edit flight = @flight else panic("a turn is part of a flight")
  flight.fly_turn()

  // This step makes the proof quicker and steadier.
  prove old @flight is some(was) and flight.follows(was)
  if flight.has_turn_for_person() { @begin_turn() } else { @land() }
}

// The members stay together, and can start again.
fn Contest.land(edit self) {
  proved require @flight is some(flight) and not flight.has_turn_for_person()

  // The scores aren't final until every marker that could still score is down.
  claim before Flight.outcome(landed) { landed.has_no_marker_to_drop() }
  claim before Flight.fly_turn(ready) {
    ready.has_all_orders() and old @flight is some(was) and not was.has_competing_person()
  }

  claim never panics
  claim @flight is none and @deadline is none and @seats() == old @seats()

  @deadline = none
  var flight = @flight.take() else panic("only a flight can land")
  @tell_everyone(report.marks(fly_the_rest(edit flight)))
  @tell_everyone(report.marks(flight.drop_last_markers()))
  @tell_everyone(report.landing(flight.outcome() else panic("a flight lands when it's over")))
}

// Flies the turns that are left when only computer pilots have markers, and returns their drops.
fn fly_the_rest(edit flight: Flight) -> List<Mark> {
  proved require not flight.has_turn_for_person()
  claim never panics
  claim terminates
  claim flight.is_over()
  claim before Flight.fly_turn(ready) {
    ready.has_all_orders() and not ready.has_turn_for_person() and not (old flight).is_over()
  }

  var marks = List<Mark>()
  while not flight.is_over() {
    invariant not flight.has_turn_for_person()
    invariant if (old flight).is_over() { flight.is_over() }
    decreases (turn_count - flight.turns_flown, Int(not flight.has_all_orders()))

    if flight.has_all_orders() { flight.fly_turn() } else { marks += flight.play_computers() }
  }

  marks
}

fn Contest.view(self, name: Name) -> View fails Refusal {
  proved require @has_member(name)

  (@flight else fail Refusal.not_in_flight).view(name)
}

fn Contest.roll_call(self) -> Text {
  "Pilots: {@members.map(member => member.label()).join(", ")}."
}

pub fn Contest.tell(edit self, name: Name, text: Str) {
  claim @has_only_told(old self, name, text)

  @members[@index_of(name)].tell(text)
}

fn Contest.tell_everyone(edit self, text: Str) {
  claim self == Contest { ..old self, members: @members } and @seats() == old @seats()
  claim every i, was in old @members { @members[i] == was.told(text) }

  for edit member in @members { member.tell(text) }
}

fn Contest.tell_apart(edit self, name: Name, own: Str, rivals: Str) {
  claim self == Contest { ..old self, members: @members } and @seats() == old @seats()
  claim every i, was in old @members {
    @members[i] == was.told(if was.name == name { own } else { rivals })
  }

  for edit member in @members {
    member.tell(if member.name == name { own } else { rivals })
  }
}

pub fn Contest.has_output(self, name: Name) -> Bool { @members[@index_of(name)].outbox.text != "" }

pub fn Contest.take_outbox(edit self, name: Name) -> Outbox {
  // A player gets all of their own text, once, and none of a rival's.
  claim every i, was in old @members {
    if was.name == name {
      result == was.outbox and @members[i].outbox == Outbox {}
    } else {
      @members[i] == was
    }
  }

  replace(edit @members[@index_of(name)].outbox, Outbox {})
}

fn Contest.index_of(self, name: Name) -> Size {
  @members.find_where(member => member.name == name) else panic("a seated player is a member")
}
