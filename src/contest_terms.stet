// The terms that contest.stet's claims use. Nothing here runs.
part of contest

// A flight in the air has a deadline and turns to fly, and is waiting for someone who's still here,
// and not for a computer pilot.
spec fn Contest.is_live(self) -> Bool {
  @is_in_step() and @has_computer_orders() and if @flight is some(flight) { flight.is_waiting() }
}

spec fn Contest.has_computer_orders(self) -> Bool {
  if @flight is some(flight) { flight.has_computer_orders() }
}

// The deadline and the members agree with the flight.
spec fn Contest.is_in_step(self) -> Bool {
  flight = @flight else return @deadline is none
  @deadline is not none and flight.is_flown_by(@names())
}

// A command can be carried out.
spec fn Contest.allows(self, name: Name, action: Action) -> Bool {
  flight = @flight else return action is :start(_) and @members.size >= 2
  match action {
    :start(_) => false
    :order(order) => flight.can_order(name, order)
    :drop(min_points) => flight.can_score(name, min_points)
    :look | :notebook => true
    :log(pilot) => flight.has_pilot(pilot else name)
  }
}

spec fn Contest.names(self) -> [Name] { @members.map(member => member.name) }

// Each member's name, and whether they're a computer pilot.
spec fn Contest.seats(self) -> [(Name, Bool)] {
  @members.map(member => (member.name, member.is_computer))
}

spec fn Contest.has_seats_of(self, was: Contest) -> Bool {
  @names() == was.names()
    and every i, member in was.members { @members[i].is_computer == member.is_computer }
}

spec fn Contest.turns_flown(self) -> Int? { @flight?.turns_flown }

spec fn Contest.has_begun_turn_since(self, was: Contest) -> Bool {
  @flight is not none and @turns_flown() != was.turns_flown()
}

// All that a person has been told since `was` is these drops, and the report of their own view.
spec fn is_shown(member: Member, was: Member, flight: Flight, drops: List<Mark>) -> Bool {
  if was.is_computer { return member == was }
  flight.has_pilot(was.name)
    and flight.view(was.name) returns _
    and report.marks(drops) returns _
    and report.turn(flight.view(was.name)) returns _
    and was.told(report.marks(drops)) returns _
    and was.told(report.marks(drops)).told(report.turn(flight.view(was.name))) returns _
    and member == was.told(report.marks(drops)).told(report.turn(flight.view(was.name)))
}

// All that a member has been told since `was` is the notice and, if a turn was flown, the computer
// pilots' drops and their own view. This says nothing once the flight has landed.
spec fn Contest.has_told(self, was: Contest, index: Size, notice: Str, drops: List<Mark>) -> Bool {
  flight = @flight else return true
  if index >= @members.size or index >= was.members.size { return false }
  member = was.members[index].told(notice)
  if @turns_flown() == was.turns_flown() {
    @members[index] == member
  } else {
    is_shown(@members[index], member, flight, drops)
  }
}
