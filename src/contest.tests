import ./computer

test "a player who doesn't read is cut off, and the others aren't" {
  var contest = Contest(60s)
  contest.join("ann")
  contest.join("bob")
  for _ in 0..100 { contest.tell("ann", "x".repeat(1000)) }

  outbox = contest.take_outbox("ann")
  expect outbox.is_last and outbox.text.ends_with("xYou fell too far behind. Goodbye.\n")
  expect not contest.take_outbox("bob").is_last
}

test "a computer pilot is never waited for or sent anything, and goes with the last person" {
  var contest = Contest(60s)
  contest.join("ann")
  contest.invite("robo")
  contest.act("ann", :start(7))
  contest.act("ann", :order(:hold))
  expect contest.take_outbox("ann").text.contains("== Turn 2 of 24 ==")
  expect not contest.has_output("robo")

  contest.leave("ann")
  expect contest.is_empty() and contest.flight is none and contest.deadline is none
}

test "the computer pilots fly the rest as they would have with someone watching" {
  transcripts = [false, true].map(is_watched => {
    var contest = Contest(60s), transcript = ""
    contest.join("ann")
    contest.invite("robo")
    contest.join("bob")
    contest.act("ann", :start(8))

    // Ann marks all three targets by turn 9, and bob only drifts.
    for word in "burn burn burn drop hold drop vent burn hold vent drop".words() {
      action: Action = if Order.from_name(word) is some(order) { :order(order) } else { :drop(0) }
      contest.act("ann", action)
      if action != :drop(0) { contest.act("bob", :order(:hold)) }
    }

    _ = contest.take_outbox("ann")
    if not is_watched { contest.leave("bob") }
    while is_watched and contest.flight is not none {
      contest.act("bob", :order(:hold))
      transcript.add(contest.take_outbox("ann").text)
    }

    transcript + contest.take_outbox("ann").text
  })

  expect not transcripts[0].contains("== Turn") and transcripts[1].contains("== Turn 24 of 24 ==")
  drops = transcripts.map(
    text => text.lines().filter(line => line.starts_with("robo dropped")).join("\n")
  )
  expect drops[0] == drops[1] and drops[0] != ""
}

type Player = ann | bob | cat

type Event =
  | joins(Player)
  | leaves(Player)
  | invites(Player)
  | dismisses(Player)
  | acts(Player, Action)
  | all_order(Order)
  | time_runs_out

// Only a person with a seat can leave, invite or act. Refusals are expected here.
fn Contest.apply(edit self, event: Event) {
  match event {
    :joins(player) => @join("{player.name}") catch Refusal(_) {}
    :leaves(player) => if @has_person("{player.name}") { @leave("{player.name}") }
    :invites(player) => if not @is_empty() {
      @invite("{player.name}") catch Refusal(_) {}
    }
    :dismisses(player) => @dismiss("{player.name}") catch Refusal(_) {}
    :acts(player, action) => if @has_person("{player.name}") {
      @act("{player.name}", action) catch Refusal(_) {}
    }
    :all_order(order) => for player in Player.all { @apply(:acts(player, :order(order))) }
    :time_runs_out => @end_turn_if_overdue(Clock.monotonic() + 60s)
  }
}

fn launched(seed: Int, players: [Player], has_computer: Bool) -> Contest {
  var contest = Contest(60s)
  for player in players { contest.apply(:joins(player)) }
  if has_computer { contest.invite("robo") }
  contest.act("ann", :start(seed))
  contest
}

test "whatever players do, a turn waits only for someone who's there, and the flight lands" (
  seed: Int,
  has_computer: Bool,
  events: List<Event>,
) {
  set_time_limit(120s)  // The claims about each outbox are checked at every call.
  var contest = launched(seed, Player.all, has_computer)
  for event in events {
    contest.apply(event)
    expect contest.is_empty() == contest.members.all(member => member.is_computer)
    if contest.flight is some(flight) {
      awaited = flight.view(contest.members[0].name).pilots.filter(pilot => pilot.is_choosing)
      expect not awaited.is_empty() and awaited.all(pilot => contest.has_person(pilot.name))
    }
  }

  for _ in 0..24 { contest.apply(:time_runs_out) }
  expect contest.flight is none and contest.deadline is none
}

// What a turn's text tells a player to type, and the points that it promises for that.
data Offer { action: Action, points: Int }

fn offer_in(text: Str) -> Offer? {
  (line, rest) = (try text.cut_text(" (`").1).cut('`')
  :act(action) = command.parse(line) else panic("an offer is an action")
  points = rest?.cut(')').0.cut_last(' ').1?.to_int() else panic("an offer ends with its points")
  Offer { action, points }
}

fn Contest.score_of(self, name: Name) -> Int { @view(name).own.score() }

// Each offer is tried in its own turn and in every later one, on a copy of the contest.
test "the drop that was offered never scores less than the offer, however late it arrives" (
  seed: Int,
  turns: [(Order, Bool); turn_count],
) {
  set_time_limit(120s)  // The claims about each outbox are checked at every call.
  var contest = launched(seed, [:ann, :bob], has_computer: false), offers = List<Offer>()
  for (order, runs_out) in turns {
    current = offer_in(contest.take_outbox("ann").text)
    if current is some(offer) { offers.push_unique(offer) }
    for offer in offers {
      var tried = copy contest
      tried.apply(:acts(:ann, offer.action))
      scored = tried.score_of("ann") - contest.score_of("ann")
      expect scored >= offer.points or tried == contest
      if offer == current { expect scored == offer.points }
    }

    contest.apply(:acts(:ann, :order(order)))
    contest.apply(:acts(:ann, :order(:hold)))  // in case that was refused
    contest.apply(if runs_out { :time_runs_out } else { :acts(:bob, :order(:hold)) })
  }
}

type MarkerCount = Int where 0 <= it <= 3

// Everyone flies as a computer pilot would, but keeps some markers. Ann and bob keep at least one,
// so the last turn waits for both.
fn contest_in_last_turn(seed: Int, has_computer: Bool, kept: [MarkerCount; 3]) -> Contest {
  var contest = launched(seed, Player.all, has_computer)
  for _ in 0..23 {
    for seat, player in Player.all {
      view = contest.view("{player.name}")
      move = computer.choose(view, seat)
      to_keep = if player == :cat { kept[seat] } else { max(kept[seat], 1) }
      if move.drops and view.own.marks.count(mark => mark is none) > to_keep {
        contest.apply(:acts(player, :drop(0)))
      }

      contest.apply(:acts(player, :order(move.order)))
      _ = contest.take_outbox("{player.name}")
    }
  }

  contest
}

// The lines that a player has yet to be sent about anyone's points, or about who won.
fn Contest.take_results(edit self, name: Name) -> List<Text> {
  text = @take_outbox(name).text
  (earlier, result) = text.cut_text("== Landed ==")
  earlier.lines().filter(line => line.contains(" dropped ")).map(line => "{line}")
    + [result else ""]
}

test "whatever rivals do next, leaving after the last order gives the same result as staying" (
  seed: Int,
  has_computer: Bool,
  kept: [MarkerCount; 3],
  order: Order,
  endings: [[Event; 4]; 8],
) {
  set_time_limit(120s)  // The claims about each outbox are checked at every call.
  var contest = contest_in_last_turn(seed, has_computer, kept)
  contest.act("ann", :order(order)) catch Refusal(_) { contest.act("ann", :order(:hold)) }

  for events in endings {
    var stayed = copy contest, left = copy contest
    left.leave("ann")
    for event in events[..] + [:time_runs_out] {
      if left.flight is none { break }
      if event is :leaves(:ann) | :acts(:ann, _) { continue }
      stayed.apply(event)
      left.apply(event)
    }

    for name in left.members.map(member => member.name) {
      expect left.take_results(name) == stayed.take_results(name)
    }
  }
}
