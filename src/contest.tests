test "a player who doesn't read is cut off, and the others aren't" {
  var contest = Contest(60s)
  contest.join("ann")
  contest.join("bob")
  for _ in 0..100 { contest.tell("ann", "x".repeat(1000)) }

  outbox = contest.take_outbox("ann")
  expect outbox.is_last and outbox.text.ends_with("xYou fell too far behind. Goodbye.\n")
  expect not contest.take_outbox("bob").is_last
}

type Player = ann | bob | cat

type Event =
  | joins(Player)
  | leaves(Player)
  | acts(Player, Action)
  | all_order(Order)
  | time_runs_out

// A player can leave or act only while they have a seat. Refusals are expected here.
fn Contest.apply(edit self, event: Event) {
  match event {
    :joins(player) => @join("{player.name}") catch Refusal(_) {}
    :leaves(player) => if @has_member("{player.name}") { @leave("{player.name}") }
    :acts(player, action) => if @has_member("{player.name}") {
      @act("{player.name}", action) catch Refusal(_) {}
    }
    :all_order(order) => for player in Player.all { @apply(:acts(player, :order(order))) }
    :time_runs_out => @end_turn_if_overdue(Clock.monotonic() + 60s)
  }
}

test "whatever players do, a turn waits only for someone who's there, and the flight lands" (
  seed: Int,
  events: List<Event>,
) {
  set_time_limit(120s)  // The claims about each outbox are checked at every call.
  var contest = Contest(60s)
  for player in Player.all { contest.apply(:joins(player)) }
  contest.act("ann", :start(seed))

  for event in events {
    contest.apply(event)
    if contest.flight is some(flight) {
      awaited = flight.view(contest.members[0].name).pilots.filter(pilot => pilot.is_choosing)
      expect not awaited.is_empty() and awaited.all(pilot => contest.has_member(pilot.name))
    }
  }

  for _ in 0..24 { contest.apply(:time_runs_out) }
  expect contest.flight is none and contest.deadline is none
}
