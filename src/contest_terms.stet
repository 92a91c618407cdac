// The terms that contest.stet's claims use. Nothing here runs.
part of contest

// A flight in the air has a deadline and turns to fly, and is waiting for someone who's still here,
// and not for a computer pilot.
spec fn Contest.is_live(self) -> Bool {
  @is_in_step() and @has_computer_orders() and if @flight is some(flight) { flight.is_waiting() }
}

spec fn Contest.has_computer_orders(self) -> Bool {
  if @flight is some(flight) { flight.has_computer_orders() }
}

// The deadline and the members agree with the flight.
spec fn Contest.is_in_step(self) -> Bool {
  flight = @flight else return @deadline is none
  @deadline is not none and flight.is_flown_by(@seats())
}

// A command can be carried out.
spec fn Contest.allows(self, name: Name, action: Action) -> Bool {
  flight = @flight else return action is :start(_) and @members.size >= 2
  match action {
    :start(_) => false
    :order(order) => flight.can_order(name, order)
    :drop(min_points) => flight.can_score(name, min_points)
    :look | :notebook => true
    :log(pilot) => flight.has_pilot(pilot else name)
  }
}

// Who's seated, in order: each member's name, and whether they're a computer pilot.
spec fn Contest.seats(self) -> [(Name, Bool)] {
  @members.map(member => (member.name, member.is_computer))
}

// The contest is on the ground and has room, and nobody in it has this name.
spec fn Contest.can_seat(self, name: Name) -> Bool {
  @flight is none and @seats().size < 8 and every seat in @seats() { seat.0 != name }
}

// The seats that are left when this name gives one up.
spec fn Contest.seats_without(self, name: Name) -> [(Name, Bool)] {
  @seats().filter(seat => seat.0 != name)
}

spec fn Contest.turns_flown(self) -> Int? { @flight?.turns_flown }

// All that has changed since `was` is that this member has been told the text.
spec fn Contest.has_only_told(self, was: Contest, name: Name, text: Str) -> Bool {
  self == Contest { ..was, members: @members }
    and @members.size == was.members.size
    and every i, member in was.members {
      @members[i] == if member.name == name { member.told(text) } else { member }
    }
}

// All that each member but `except` has been told since `was` is the notice, and then the new turn
// if one has begun. This says nothing once the flight has landed.
spec fn Contest.has_announced(self, was: Contest, notice: Str, except: Name?) -> Bool {
  if @flight is some(flight) {
    @members.size == was.members.size and every i, member in was.members {
      if member.name != except {
        if @turns_flown() == was.turns_flown() {
          @members[i] == member.told(notice)
        } else {
          last Flight.play_computers returned drops
            and is_shown(@members[i], member.told(notice), flight, drops)
        }
      }
    }
  }
}

// All that each member has been told since `was` is the turn that has just begun.
spec fn Contest.has_shown_turn(self, was: Contest) -> Bool {
  @flight is some(flight)
    and @members.size == was.members.size
    and last Flight.play_computers returned drops
    and every i, member in was.members { is_shown(@members[i], member, flight, drops) }
}

// All that a person has been told since `was` is these drops, and the report of their own view.
spec fn is_shown(member: Member, was: Member, flight: Flight, drops: List<Mark>) -> Bool {
  if was.is_computer { return member == was }

  // Code that builds text could run out of memory. The prover supposes that a claim's own calls
  // return, but not a spec function's, so this has to say that the call does.
  flight.has_pilot(was.name)
    and told_turn(was, flight, drops) returns _
    and member == told_turn(was, flight, drops)
}

fn told_turn(member: Member, flight: Flight, drops: List<Mark>) -> Member {
  proved require flight.has_pilot(member.name)

  member.told(report.marks(drops)).told(report.turn(flight.view(member.name)))
}
