// Quitting or losing a connection: on the ground, in the air, and after the last order.
import tasks
import server/scenarios { close, wait }
import ./helpers {
  after, follow, follow_with_bob, gather, launch, receive, say, winning_route, with_server,
  with_turn_time,
}

fn depart(pilot: Str, says_quit: Bool) {
  if says_quit { _ = say(pilot, "quit") } else { close(pilot) }
}

test "a contest carries on without the player who opened it" with scenarios {
  with_server(() => {
    gather("dawn", ["ann", "bob", "cat"])
    close("ann")
    expect receive("bob") == "ann left. Pilots: bob, cat.\n"
    expect say("bob", "start").contains("== Turn 1 of 24 ==")
  })
}

test "nobody waits for a pilot who leaves, and the last to leave ends the contest" with scenarios {
  with_server(() => {
    launch("dawn", ["ann", "bob"], 2)
    _ = say("ann", "hold")
    close("bob")
    expect receive("ann")
      .contains(" 2 bob           4,3    middle  drifted S1   0 points  (left)\n")
    expect say("ann", "hold").contains("== Turn 3 of 24 ==")

    close("ann")
    expect say("cat", "join dawn cat").ends_with("cat joined. Pilots: cat.\n")
  })
}

test "a pilot can't take an order back by leaving" with scenarios {
  with_server(() => {
    launch("dawn", ["ann", "bob", "cat"], 2)
    for (pilot, order) in [("bob", "burn"), ("cat", "vent")] {
      _ = say(pilot, order)
      close(pilot)
    }

    // Here layer 2 blows SW1, layer 3 blows S1 and layer 4 blows W1.
    expect say("ann", "hold").contains("""
       2 bob           4,3    middle  drifted S1   0 points  (left)
       3 cat           3,3    low     drifted SW1  0 points  (left)
      """)
    expect say("ann", "hold").contains("""
       2 bob           3,3    middle  drifted W1   0 points  (left)
       3 cat           2,2    low     drifted SW1  0 points  (left)
      """)
  })
}

test "a pilot who leaves as the others order costs them no turn" with scenarios {
  with_server(() => {
    pilots = ["ann", "bob", "cat"]
    launch("dawn", pilots, 2)
    _ = simulate(
      only: [],
      () => tasks.map(pilots, pilot => say(pilot, if pilot == "cat" { "quit" } else { "vent" })),
    )
    expect say("ann", "look").contains("== Turn 2 of 24 ==")
  })
}

test "a pilot who's left alone can still score, and is told the result" with scenarios {
  bob_leaves_first = each(true, false)
  with_server(() => {
    launch("dawn", ["ann", "bob"], 2)
    if bob_leaves_first { close("bob") }
    transcript = if bob_leaves_first {
      follow(winning_route, ["ann"])
    } else {
      follow_with_bob(winning_route, :copies_ann)
    }

    // Ann's markers are all down, so bob's leaving lands the flight.
    if not bob_leaves_first { close("bob") }
    result = after(transcript + receive("ann"), "== Landed ==\n")
    expect result.starts_with("""
       ann           A 70   B 40   C 40   150 points
       bob           A -    B -    C -    0 points
      """)
    expect result.contains("\nann wins!\n")
  })
}

test "a pilot who leaves with an order still to give gets no drop at the landing" with scenarios {
  says_quit = each(true, false)
  leaves_in_turn = each(23, 24)
  with_server(() => {
    launch("dawn", ["ann", "bob"], 3)
    _ = follow("hold ".repeat(22), ["ann", "bob"])
    _ = say("ann", "hold")
    if leaves_in_turn == 23 { depart("ann", says_quit) }
    _ = say("bob", "hold")
    if leaves_in_turn == 24 { depart("ann", says_quit) }

    result = after(say("bob", "hold"), "== Landed ==\n")
    expect result.starts_with("""
       bob           A -    B -    C 20   20 points
       ann           A -    B -    C -    0 points
      """)
    expect result.contains("\nbob wins!\n")
  })
}

test "a pilot who leaves after their last order keeps their share of the win" with scenarios {
  says_quit = each(true, false)
  with_server(() => {
    launch("dawn", ["ann", "bob"], 3)
    _ = follow("hold ".repeat(23), ["ann", "bob"])
    _ = say("ann", "hold")
    depart("ann", says_quit)
    expect receive("bob") == "ann has chosen.\nann left. Pilots: bob.\n"
    expect say("bob", "look").contains(" 0 points  (left)\n 2 bob ")

    landing = say("bob", "hold")
    expect landing.starts_with("""
      You chose to hold.
      ann dropped a marker 3 squares from C, for 20 points.
      bob dropped a marker 3 squares from C, for 20 points.

      == Landed ==
       ann           A -    B -    C 20   20 points
       bob           A -    B -    C 20   20 points
      The true winds:
      """)
    expect landing.contains("\nThe win is shared by ann, bob.\n")
  })
}

test "a pilot who leaves after their last order shares the win when the turn runs out"
    with scenarios {
  with_turn_time("2s", () => {
    gather("dawn", ["ann", "bob"])
    expect say("ann", "start 3").contains("\nYou have 2s for each order, or else you hold.\n")
    _ = follow("hold ".repeat(23), ["ann", "bob"])
    _ = say("ann", "hold")
    close("ann")
    wait(2s)

    transcript = receive("bob")
    expect transcript.starts_with("""
      ann has chosen.
      ann left. Pilots: bob.
      Time's up. Anyone who hasn't chosen holds.
      ann dropped a marker 3 squares from C, for 20 points.
      bob dropped a marker 3 squares from C, for 20 points.

      == Landed ==
      """)
    expect transcript.contains("\nThe win is shared by ann, bob.\n")
  })
}

test "the last turn is flown for a pilot who ordered and left, though nobody else has a marker"
    with scenarios {
  with_server(() => {
    launch("dawn", ["ann", "bob"], 3)
    for turn in 1..=23 {
      _ = say("ann", "hold")
      if turn is 11 | 19 { _ = say("bob", "drop") }
      _ = say("bob", if turn == 1 { "burn" } else if turn == 7 { "vent" } else { "hold" })
    }

    _ = say("ann", "hold")
    close("ann")
    _ = receive("bob")
    landing = say("bob", "drop")
    expect landing.starts_with("""
      bob dropped a marker 3 squares from C, for 20 points.
      ann dropped a marker 3 squares from C, for 20 points.

      == Landed ==
       bob           A 20   B 20   C 20   60 points
       ann           A -    B -    C 20   20 points
      The true winds:
      """)
    expect landing.contains("\nbob wins!\n")
  })
}

test "a last order and a quit that race a rival's last order always share the win" with scenarios {
  with_server(() => {
    launch("dawn", ["ann", "bob"], 3)
    _ = follow("hold ".repeat(23), ["ann", "bob"])
    lines = [("ann", "hold\nquit"), ("bob", "hold")]
    replies = simulate(only: [], () => tasks.map(lines, ((pilot, line)) => say(pilot, line)))
    expect (replies[1] + receive("bob")).contains("\nThe win is shared by ann, bob.\n")
  })
}

test "a contest ends with its last person, even if another is due a drop" with scenarios {
  with_server(() => {
    launch("dawn", ["ann", "bob"], 3)
    _ = follow("hold ".repeat(23), ["ann", "bob"])
    _ = say("ann", "hold")
    for pilot in ["ann", "bob"] { _ = say(pilot, "quit") }
    expect say("cat", "join dawn cat").ends_with("\ncat joined. Pilots: cat.\n")
  })
}
