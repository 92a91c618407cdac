// The terms that contest.stet's claims use. Nothing here runs.
part of contest

// A flight in the air has a deadline and turns to fly, and is waiting for someone who's still here.
spec fn Contest.is_live(self) -> Bool {
  @is_in_step() and if @flight is some(flight) { flight.is_waiting() }
}

// The deadline and the members agree with the flight.
spec fn Contest.is_in_step(self) -> Bool {
  flight = @flight else return @deadline is none
  @deadline is not none and flight.is_flown_by(@names())
}

// A command can be carried out.
spec fn Contest.allows(self, name: Name, action: Action) -> Bool {
  flight = @flight else return action is :start(_) and @members.size >= 2
  match action {
    :start(_) => false
    :order(order) => flight.can_order(name, order)
    :drop => flight.can_score(name)
    :look | :notebook => true
  }
}

spec fn Contest.names(self) -> [Name] { @members.map(member => member.name) }

spec fn Contest.turns_flown(self) -> Int? { @flight?.turns_flown }

// A claim can't call a method that edits, so it calls this in place of `Member.tell`.
fn Member.told(self, text: Str) -> Member {
  var member = copy self
  member.tell(text)
  member
}

// All that this member has been told since `was` is the report of their own view.
spec fn Member.is_shown(self, flight: Flight, was: Member) -> Bool {
  flight.has_pilot(was.name)
    and flight.view(was.name) returns _
    and report.turn(flight.view(was.name)) returns _
    and was.told(report.turn(flight.view(was.name))) returns _
    and self == was.told(report.turn(flight.view(was.name)))
}

// All that a member has been told since `was` is the notice, and their own view if a turn was
// flown. This says nothing once the flight has landed.
spec fn Contest.has_told(self, was: Contest, index: Size, notice: Str) -> Bool {
  flight = @flight else return true
  if index >= @members.size or index >= was.members.size { return false }
  member = was.members[index].told(notice)
  if @turns_flown() == was.turns_flown() {
    @members[index] == member
  } else {
    @members[index].is_shown(flight, member)
  }
}
