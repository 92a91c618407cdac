// Joining a contest, and launching its flight.
import tasks
import server/scenarios { close, wait, write_bytes }
import ./errors
import ./helpers { after, follow, gather, launch, receive, say, with_server, with_turn_time }

// Flies a flight in which everyone is silent, and returns all that ann is told.
fn drift_to_landing(start: Str) -> Text {
  transcript = say("ann", start)
  wait(30s)
  _ = receive("bob")
  transcript + receive("ann")
}

test "players hear who joins and leaves their own contest" with scenarios {
  with_server(() => {
    expect receive("ann") == "Borrowing the Wind. Say `join CONTEST NAME` to play, or `help`.\n"
    expect say("ann", "join dawn ann") == "ann joined. Pilots: ann.\n"
    gather("dawn", ["bob"])
    gather("dusk", ["cat"])
    expect receive("ann") == "bob joined. Pilots: ann, bob.\n"

    close("bob")
    expect receive("ann") == "bob left. Pilots: ann.\n"
    expect receive("cat") == ""
    for name in ["ann", "not joined"] { expect write_bytes(name, "quit\n", 1s).is_closed() }
  })
}

test "of nine players who join at once, eight get in" with scenarios {
  with_server(() => {
    replies = simulate(only: [], () => tasks.map_index(9, i => say("p{i}", "join dawn p{i}")))
    expect replies.count(reply => reply.contains(" joined. ")) == 8
    expect replies.count(reply => reply.ends_with(errors.contest_full)) == 1
  })
}

test "a flight needs two pilots, and takes nobody on once it's in the air" with scenarios {
  with_server(() => {
    expect say("ann", "start").ends_with(errors.not_joined)
    gather("dawn", ["ann"])
    expect say("ann", "start") == errors.too_few_pilots
    expect say("ann", "burn") == errors.not_in_flight

    gather("dawn", ["bob"])
    expect say("bob", "start").starts_with("bob launched the balloons into an unknown sky.\n")
    expect say("bob", "start") == errors.in_flight
    expect say("cat", "join dawn cat").ends_with(errors.in_flight)
  })
}

test "nobody can restart a flight, on any of its turns" with scenarios {
  with_server(() => {
    launch("dawn", ["ann", "bob"], 2)
    for _ in 0..24 {
      expect say("bob", "start").ends_with(errors.in_flight)
      _ = follow("hold", ["ann", "bob"])
    }
  })
}

test "each unknown sky is new, and its seed is secret until the landing" with scenarios {
  with_turn_time("1s", () => {
    gather("dawn", ["ann", "bob"])
    var skies = Set<Text>()
    for _ in 0..2 {
      transcript = drift_to_landing("start")
      seed = after(transcript, "for a new sky, or `start ").cut('`').0
      expect transcript.count(seed) == 1
      expect skies.add(after(transcript, "The true winds:").cut_text("Say `start`").0)
      expect after(drift_to_landing("start {seed}"), "\n") == after(transcript, "\n")
    }
  })
}
