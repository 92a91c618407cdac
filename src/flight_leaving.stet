// Proves what a pilot's leaving does to a flight. Nothing calls this code.
part of flight

// A pilot who has left has either withdrawn, or given their order for the last turn.
pub proof fn nobody_waits_for_a_pilot_who_has_left(flight: Flight) {
  require flight.turns_flown < turn_count
  claim every pilot in flight.pilots {
    if pilot.has_left() { not owes_order(pilot) }
  }
}

// Once a pilot has ordered in turn 24, their leaving changes neither when that turn is flown nor
// what anyone's markers score, whatever the rivals have done.
pub fn leaving_after_the_last_order_changes_no_result(
  edit stayed: Flight,
  name: Name,
) -> ProofOnly<Bool> fails nothing {
  proved require stayed.turns_flown == 23
  proved require stayed.pilot_named(name) is some(pilot)
    and pilot.order is not none
    and not pilot.has_left()
  claim result

  var left = copy stayed
  left.leave(name)
  is_flown_alike = left.has_all_orders() == stayed.has_all_orders()
    and left.has_turn_for_person() == stayed.has_turn_for_person()
    and left.is_over() == stayed.is_over()

  prove is_flown_alike
  stayed.fly_turn()
  left.fly_turn()
  prove every i, flown in stayed.pilots { left.pilots[i].balloon == flown.balloon }
  prove every i, flown in stayed.pilots {
    left.pilots[i].marks == flown.marks and left.pilots[i].has_withdrawn() == flown.has_withdrawn()
  }

  _ = stayed.drop_last_markers()
  _ = left.drop_last_markers()
  prove every i, landed in stayed.pilots {
    every target: Target {
      left.pilots[i].marks[Int(target)] == landed.marks[Int(target)]
    }
  }

  proof_only(
    is_flown_alike and every i, landed in stayed.pilots { left.pilots[i].marks == landed.marks },
  )
}
