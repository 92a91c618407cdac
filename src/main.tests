// These tests run the real main on a simulated network and clock, so a wait takes no time and a
// race can be repeated. Each connection is named after its pilot.
import tasks
import server/scenarios { close, wait }
import ./scenes/errors
import ./scenes/helpers {
  after, follow, follow_with_bob, gather, launch, launch_with_robo, receive, route_to_last_marker,
  say, winning_route, with_server, with_turn_time,
}

test "a contest carries on without the player who opened it" with scenarios {
  with_server(() => {
    gather("dawn", ["ann", "bob", "cat"])
    close("ann")
    expect receive("bob") == "ann left. Pilots: bob, cat.\n"
    expect say("bob", "start").contains("== Turn 1 of 24 ==")
  })
}

test "a flight lands when the last marker is down, and can be flown again" with scenarios {
  with_server(() => {
    launch("dawn", ["ann", "bob"], 2)
    expect say("ann", "drop") == errors.out_of_reach
    transcript = follow(winning_route, ["ann", "bob"])
    expect transcript.count("(`drop ") >= 3
    expect transcript.count("bob dropped a marker") == 3
    expect transcript.cut_text("== Landed ==\n").1 == """
       ann           A 70   B 40   C 40   150 points
       bob           A 70   B 40   C 40   150 points
      The true winds:
       layer     north-west  north-east  south-west  south-east
       6 high    NE3         N3          E2          SE3
       5 high    SE2         SE3         SE3         NW2
       4 middle  E2          E2          W1          E2
       3 middle  NW2         NE1         S1          W1
       2 low     W1          SW1         SW1         S1
       1 low     S1          S1          N1          N1
      The win is shared by ann, bob.
      Say `start` for a new sky, or `start 2` to fly this one again.

      """
    expect say("bob", "start 2")
      .starts_with("bob launched the balloons into a sky of their choice, seed 2.\n")
    expect receive("ann").contains("== Turn 1 of 24 ==")
  })
}

test "nobody waits for a pilot whose markers are all down" with scenarios {
  with_server(() => {
    launch("dawn", ["ann", "bob"], 2)
    _ = follow_with_bob(winning_route, :copies_ann)
    expect say("ann", "look").ends_with("Your markers are all down. Enjoy the view.\n")
    expect say("ann", "vent") == errors.markers_down
    transcript = follow("hold ".repeat(14), ["bob"])
    expect transcript.contains("== Turn 24 of 24 ==") and transcript.contains("\nann wins!\n")
  })
}

test "a pilot who's left alone can still score, and is told the result" with scenarios {
  bob_leaves_first = each(true, false)
  with_server(() => {
    launch("dawn", ["ann", "bob"], 2)
    if bob_leaves_first { close("bob") }
    transcript = if bob_leaves_first {
      follow(winning_route, ["ann"])
    } else {
      follow_with_bob(winning_route, :copies_ann)
    }

    // Ann's markers are all down, so bob's leaving lands the flight.
    if not bob_leaves_first { close("bob") }
    result = after(transcript + receive("ann"), "== Landed ==\n")
    expect result.starts_with("""
       ann           A 70   B 40   C 40   150 points
       bob           A -    B -    C -    0 points
      """)
    expect result.contains("\nann wins!\n")
  })
}

test "nobody waits for a pilot who leaves, and the last to leave ends the contest" with scenarios {
  with_server(() => {
    launch("dawn", ["ann", "bob"], 2)
    _ = say("ann", "hold")
    close("bob")
    expect receive("ann")
      .contains(" 2 bob           4,3    middle  drifted S1   0 points  (left)\n")
    expect say("ann", "hold").contains("== Turn 3 of 24 ==")

    close("ann")
    expect say("cat", "join dawn cat").ends_with("cat joined. Pilots: cat.\n")
  })
}

test "a pilot can't take an order back by leaving" with scenarios {
  with_server(() => {
    launch("dawn", ["ann", "bob", "cat"], 2)
    for (pilot, order) in [("bob", "burn"), ("cat", "vent")] {
      _ = say(pilot, order)
      close(pilot)
    }

    // Here layer 2 blows SW1, layer 3 blows S1 and layer 4 blows W1.
    expect say("ann", "hold").contains("""
       2 bob           4,3    middle  drifted S1   0 points  (left)
       3 cat           3,3    low     drifted SW1  0 points  (left)
      """)
    expect say("ann", "hold").contains("""
       2 bob           3,3    middle  drifted W1   0 points  (left)
       3 cat           2,2    low     drifted SW1  0 points  (left)
      """)
  })
}

test "a pilot who leaves as the others order costs them no turn" with scenarios {
  with_server(() => {
    pilots = ["ann", "bob", "cat"]
    launch("dawn", pilots, 2)
    _ = simulate(
      only: [],
      () => tasks.map(pilots, pilot => say(pilot, if pilot == "cat" { "quit" } else { "vent" })),
    )
    expect say("ann", "look").contains("== Turn 2 of 24 ==")
  })
}

test "the landing drops a forgotten marker, and it counts toward the win" with scenarios {
  ends_by_time = each(true, false)
  with_server(() => {
    // On seed 3, a balloon that only holds ends three squares from C.
    launch("dawn", ["ann", "bob", "cat"], 3)
    close("cat")
    _ = say("bob", "vent")
    _ = say("ann", "hold")
    _ = follow("hold ".repeat(22), ["ann", "bob"])
    _ = say("ann", "hold")
    if ends_by_time { wait(61s) } else { _ = say("bob", "hold") }

    transcript = receive("ann")
    expect transcript.contains("""
      ann dropped a marker 3 squares from C, for 20 points.

      == Landed ==
       ann           A -    B -    C 20   20 points
       bob           A -    B -    C -    0 points
       cat           A -    B -    C -    0 points
      """)
    expect transcript.contains("\nann wins!\n")
  })
}

test "a computer pilot counts toward the two that a flight needs" with scenarios {
  with_server(() => {
    gather("dawn", ["ann"])
    help = say("ann", "help")
    expect help.contains("\n  invite NAME ") and help.contains("\n  dismiss NAME ")
    expect say("ann", "start") == errors.too_few_pilots
    expect say("ann", "invite Robo") == "robo joined. Pilots: ann, robo (computer).\n"
    expect say("ann", "dismiss robo") == "robo left. Pilots: ann.\n"
    expect say("ann", "start") == errors.too_few_pilots
  })
}

test "inviting and dismissing are refused for a bad name, or from outside" with scenarios {
  with_server(() => {
    gather("dawn", ["ann"])
    _ = say("ann", "invite robo")
    _ = receive("new")
    for (pilot, line) in [
      ("ann", "invite robo"),
      ("ann", "invite ann"),
      ("new", "join dawn robo"),
    ] {
      expect say(pilot, line) == errors.name_taken
    }

    for line in ["dismiss ann", "dismiss zed"] {
      expect say("ann", line) == errors.no_such_computer
    }

    for line in ["invite", "dismiss a b", "invite thirteen-long"] {
      expect say("ann", line) == errors.bad_invite
    }

    for line in ["invite zed", "dismiss robo"] { expect say("new", line) == errors.not_joined }
  })
}

test "computer pilots take seats, and any person can dismiss one" with scenarios {
  with_server(() => {
    gather("dawn", ["ann"])
    for number in 1..=7 { _ = say("ann", "invite c{number}") }
    expect say("ann", "invite c8") == errors.contest_full
      and say("bob", "join dawn bob").ends_with(errors.contest_full)

    _ = say("ann", "dismiss c3")
    expect say("bob", "join dawn bob").starts_with("bob joined.")
    _ = receive("ann")
    notice = "c1 left. Pilots: ann, c2 (computer), c4 (computer), c5 (computer), c6 (computer),"
      + " c7 (computer), bob.\n"
    expect say("bob", "dismiss c1") == notice and receive("ann") == notice
  })
}

test "nobody waits for a computer pilot, or changes the seats in the air" with scenarios {
  with_server(() => {
    first_turn = launch_with_robo(7)
    expect first_turn.contains(
      "\n 2 robo          10,13  middle  launching    0 points  (computer)\n"
    )
    expect first_turn.ends_with("\nYour order? (burn, hold, vent)\n")
    for line in ["invite zed", "dismiss robo"] { expect say("ann", line) == errors.in_flight }

    second_turn = say("ann", "hold")
    expect second_turn.starts_with("You chose to hold.\n\n== Turn 2 of 24 ==\n")
    expect second_turn.contains("\n 1 ann           11,13 ")
    expect not (first_turn + second_turn).contains("robo has chosen.")
  })
}

test "a computer pilot stays seated, and flies the same flight again" with scenarios {
  with_server(() => {
    flight = launch_with_robo(7) + follow("hold ".repeat(24), ["ann"])
    rows = after(flight, "== Landed ==\n").lines()[..2]
    expect rows[0].starts_with(" robo ") and rows[0].ends_with(" points  (computer)")
    expect rows[1] == " ann           A -    B -    C -    0 points"
    expect flight.contains("\nrobo wins!\n")
    expect say("ann", "start 7") + follow("hold ".repeat(24), ["ann"]) == flight
  })
}

test "two computer pilots make the same drops on seed 7 as they always have" with scenarios {
  with_server(() => {
    gather("dawn", ["ann"])
    for line in ["invite robo", "invite tin", "start 7"] { _ = say("ann", line) }

    var drops = List<Text>(), reply = ""
    for turn in 1..=24 {
      reply = say("ann", "hold")
      for line in reply.lines().filter(line => line.contains(" dropped a marker ")) {
        (pilot, target) = (line.cut(' ').0, line.cut(',').0.last_bytes(1))
        drops.push("{pilot} {target} {turn}")
      }
    }

    expect drops == ["robo C 6", "robo B 11", "tin C 13", "robo A 15", "tin B 20", "tin A 24"]
    expect reply.contains("""
      == Landed ==
       tin           A 70   B 40   C 70   180 points  (computer)
       robo          A 70   B 20   C 70   160 points  (computer)
       ann           A -    B -    C -    0 points
      The true winds:
      """)
    expect reply.contains("\ntin wins!\n")
  })
}

// The text is just robo's drops, and then a landing at which ann has all of that route's points.
fn expect_drops_and_landing(text: Str) {
  (drops, result) = text.cut_text("\n== Landed ==\n")
  expect drops.lines().all(line => line.starts_with("robo dropped a marker "))
  expect result is some(rows) and rows.contains(" ann           A 20   B 40   C 70   130 points\n")
}

test "a computer pilot flies the rest at once after the last person's last marker" with scenarios {
  with_server(() => {
    _ = launch_with_robo(8)
    expect follow(route_to_last_marker, ["ann"]).contains("== Turn 9 of 24 ==")
    (own_drop, rest) = say("ann", "drop").cut('\n')
    expect own_drop == "ann dropped a marker 1 square from C, for 70 points."
    expect_drops_and_landing(rest else panic("nothing follows the drop"))
  })
}

test "a computer pilot flies the rest at once when the last person with a marker leaves"
    with scenarios {
  with_server(() => {
    gather("dawn", ["ann", "bob"])
    for line in ["invite robo", "start 8"] { _ = say("ann", line) }
    _ = follow_with_bob(route_to_last_marker, :holds)
    expect say("ann", "drop").ends_with("ann dropped a marker 1 square from C, for 70 points.\n")
    wait(50s)
    expect receive("ann") == ""

    _ = say("bob", "quit")
    (notice, rest) = receive("ann").cut('\n')
    expect notice == "bob left. Pilots: ann, robo (computer)."
    expect_drops_and_landing(rest else panic("nothing follows the notice"))
  })
}

test "computer pilots don't keep a contest alive" with scenarios {
  lines: List<Text> = each(["invite robo", "quit"], ["invite robo", "start", "quit"])
  with_server(() => {
    gather("dawn", ["ann"])
    for line in lines { _ = say("ann", line) }
    expect say("new", "join dawn robo").ends_with("\nrobo joined. Pilots: robo.\n")
  })
}

test "of those who invite and join at once, just one gets the last seat" with scenarios {
  with_server(() => {
    gather("dawn", ["ann", "bob"])
    for number in 1..=5 { _ = say("ann", "invite c{number}") }
    lines = [("ann", "invite c6"), ("bob", "invite c7"), ("cat", "join dawn cat")]
    replies = simulate(only: [], () => tasks.map(lines, ((pilot, line)) => say(pilot, line)))
    expect replies.count(reply => reply.contains(errors.contest_full)) == 2
  })
}

test "a dismissal that races the launch either comes first or is refused" with scenarios {
  with_server(() => {
    gather("dawn", ["ann", "bob"])
    _ = say("ann", "invite robo")
    lines = [("ann", "start 7"), ("bob", "dismiss robo")]
    replies = simulate(only: [], () => tasks.map(lines, ((pilot, line)) => say(pilot, line)))
    expect replies[1].contains("robo left.") != replies[1].contains(errors.in_flight)
    expect replies[1].contains("robo left.") != say("ann", "look").contains("(computer)")
  })
}

const log_headings = " turn  order  layer  band    over        drift  to     burns\n"

test "a log has a row for each turn that a pilot has flown" with scenarios {
  with_server(() => {
    _ = launch_with_robo(7)
    expect say("ann", "help").contains("\n  log [NAME] ")
    _ = follow("burn burn hold vent", ["ann"])
    for line in ["log", "LOG Ann"] {
      expect say("ann", line) == """
        Log of ann:
         turn  order  layer  band    over        drift  to     burns
         1     burn   3      middle  north-west  E1     11,13  9
         2     burn   4      middle  north-west  SE2    13,11  8
         3     hold   5      high    north-west  S3     13,8   8
         4     vent   4      middle  south-west  NW1    12,9   8

        """
    }
  })
}

test "a log follows a balloon into another region, and across the map's edge" with scenarios {
  with_server(() => {
    _ = launch_with_robo(7)
    _ = follow("vent " + "hold ".repeat(7), ["ann"])
    log = say("ann", "log")
    expect after(log, log_headings).lines().size == 8
    expect log.ends_with("""
       7     hold   2      low     north-west  N1     10,0   10
       8     hold   2      low     south-west  SW1    9,19   10

      """)
  })
}

test "a log leaves out the turn that's being chosen, and nobody else hears of it" with scenarios {
  with_server(() => {
    gather("dawn", ["ann", "bob"])
    for line in ["invite robo", "start 7", "burn"] { _ = say("ann", line) }
    _ = receive("bob")
    expect say("ann", "log") == "Log of ann:\n" + log_headings
    expect say("ann", "log robo") == "Log of robo:\n" + log_headings
    expect receive("bob") == ""

    _ = say("bob", "hold")
    _ = receive("ann")
    expect say("ann", "log")
      == "Log of ann:\n{log_headings} 1     burn   3      middle  north-west  E1     11,13  9\n"
  })
}

test "a log has no order for a turn that ran out" with scenarios {
  with_turn_time("1s", () => {
    _ = launch_with_robo(7)
    wait(1s)
    expect receive("ann").starts_with("Time's up.")
    expect after(say("ann", "log"), log_headings)
      .starts_with(" 1     -      3      middle  north-west  E1     11,13  10\n")
  })
}

test "a log goes on after a pilot's last marker" with scenarios {
  with_server(() => {
    launch("dawn", ["ann", "bob"], 8)
    _ = follow_with_bob(route_to_last_marker, :holds)
    _ = say("ann", "drop")
    _ = say("bob", "hold")
    expect receive("ann").contains("== Turn 10 of 24 ==")
    expect say("ann", "log").ends_with("""
       8     vent   5      high    south-east  N3     24,5   6
       9     -      5      high    south-east  N3     24,8   6

      """)
  })
}

test "a log is refused for a bad name, from outside, on the ground, or for a stranger"
    with scenarios {
  with_server(() => {
    gather("dawn", ["ann"])
    _ = receive("new")
    for line in ["log", "log zed"] {
      expect say("ann", line) == errors.not_in_flight
      expect say("new", line) == errors.not_joined
    }

    for pilot in ["ann", "new"] { expect say(pilot, "log a b") == errors.bad_log }

    for line in ["invite robo", "start 7"] { _ = say("ann", line) }
    expect say("ann", "log zed") == errors.no_such_pilot
    for line in ["log a b", "log thirteen-long"] { expect say("ann", line) == errors.bad_log }
  })
}

test "the logs end with the landing, and the next flight's are empty" with scenarios {
  with_server(() => {
    _ = launch_with_robo(7)
    expect follow("hold ".repeat(24), ["ann"]).contains("== Landed ==")
    expect say("ann", "log") == errors.not_in_flight

    _ = say("ann", "start 7")
    expect say("ann", "log") == "Log of ann:\n" + log_headings
    expect say("ann", "log robo") == "Log of robo:\n" + log_headings
  })
}

test "a rival's log has no order, layer or burns, even once they've left" with scenarios {
  with_server(() => {
    launch("dawn", ["ann", "bob"], 7)
    _ = follow("burn burn", ["ann", "bob"])
    log = """
      Log of bob:
       turn  order  layer  band    over        drift  to     burns
       1     -      -      middle  north-west  E1     11,13  -
       2     -      -      middle  north-west  SE2    13,11  -

      """
    expect say("ann", "log bob") == log

    close("bob")
    _ = say("ann", "hold")
    expect say("ann", "log bob")
      == log + " 3     -      -      high    north-west  S3     13,8   -\n"
  })
}

test "a log that races the turn's last order has all of that turn or none of it" with scenarios {
  with_server(() => {
    launch("dawn", ["ann", "bob"], 7)
    _ = say("ann", "burn")
    lines = [("ann", "log"), ("bob", "hold")]
    replies = simulate(only: [], () => tasks.map(lines, ((pilot, line)) => say(pilot, line)))
    (earlier, _) = replies[0].cut_text("Log of ann:\n")
    rest = after(replies[0], log_headings)
    if earlier.contains("== Turn 2 of 24 ==") {
      expect rest == " 1     burn   3      middle  north-west  E1     11,13  9\n"
    } else {
      expect rest.starts_with("bob has chosen.\n")
    }

    expect not replies[1].contains("Log of")
  })
}

test "a drop for some points is carried out only if it would score them" with scenarios {
  with_server(() => {
    launch("dawn", ["ann", "bob"], 13)
    expect say("ann", "help").contains("\n  drop [POINTS] ")
    expect after(follow("hold ".repeat(6), ["ann", "bob"]), "== Turn 7 of 24 ==").contains(
      "\nTargets: A 1 south (`drop 70` scores 70); B 9 north, 14 east; C 1 north, 12 east.\n"
    )
    expect say("ann", "drop 71") == errors.too_few_points and receive("bob") == ""

    notice = "ann dropped a marker 1 square from A, for 70 points.\n"
    expect say("ann", "DROP 70") == notice and receive("bob") == notice
    expect say("ann", "drop 100") == errors.already_marked
  })
}

test "an offered drop that misses the deadline keeps its marker, and a bare one doesn't"
    with scenarios {
  with_turn_time("1s", () => {
    _ = launch_with_robo(13)
    _ = follow("hold ".repeat(6), ["ann"])
    wait(800ms)
    expect receive("ann").starts_with("Time's up.")
    expect say("ann", "drop 70") == errors.too_few_points
    expect say("ann", "drop") == "ann dropped a marker 3 squares from A, for 20 points.\n"
  })
}

test "an offered drop that a rival's order overtakes keeps its marker" with scenarios {
  with_server(() => {
    launch("dawn", ["ann", "bob"], 13)
    _ = follow("hold ".repeat(7), ["ann", "bob"])
    expect say("ann", "drop 70") == errors.too_few_points
    expect say("ann", "look").contains("A 3 south (`drop 20` scores 20)")

    _ = follow("hold", ["ann", "bob"])
    expect say("ann", "drop 70") == errors.out_of_reach
  })
}

test "a late drop may score more than its offer" with scenarios {
  with_server(() => {
    launch("dawn", ["ann", "bob"], 13)
    expect after(follow("hold ".repeat(4), ["ann", "bob"]), "== Turn 5 of 24 ==")
      .contains("A 3 north (`drop 20` scores 20)")
    _ = follow("hold", ["ann", "bob"])
    expect say("ann", "drop 20") == "ann dropped a marker 1 square from A, for 70 points.\n"
  })
}

test "the landing may drop a marker for less than the last turn offered" with scenarios {
  with_server(() => {
    launch("dawn", ["ann", "bob"], 38)
    expect after(follow("hold ".repeat(23), ["ann", "bob"]), "== Turn 24 of 24 ==")
      .contains("B right below you (`drop 100` scores 100)")
    expect follow("hold", ["ann", "bob"])
      .contains("\nann dropped a marker 2 squares from B, for 40 points.\n")
    expect say("ann", "drop 100") == errors.not_in_flight
  })
}

test "a drop is refused for bad points before anything else" with scenarios {
  line = each("drop 0", "drop 101", "drop -20", "drop a", "drop 70 70")
  with_server(() => {
    gather("dawn", ["ann", "bob"])
    _ = receive("new")
    for pilot in ["ann", "new"] { expect say(pilot, line) == errors.bad_drop }
    expect say("ann", "drop 70") == errors.not_in_flight
    expect say("new", "drop 70") == errors.not_joined

    _ = say("ann", "start 13")
    expect say("ann", line) == errors.bad_drop
  })
}

fn depart(pilot: Str, says_quit: Bool) {
  if says_quit { _ = say(pilot, "quit") } else { close(pilot) }
}

test "a pilot who leaves after their last order keeps their share of the win" with scenarios {
  says_quit = each(true, false)
  with_server(() => {
    launch("dawn", ["ann", "bob"], 3)
    _ = follow("hold ".repeat(23), ["ann", "bob"])
    _ = say("ann", "hold")
    depart("ann", says_quit)
    expect receive("bob") == "ann has chosen.\nann left. Pilots: bob.\n"
    expect say("bob", "look").contains(" 0 points  (left)\n 2 bob ")

    landing = say("bob", "hold")
    expect landing.starts_with("""
      You chose to hold.
      ann dropped a marker 3 squares from C, for 20 points.
      bob dropped a marker 3 squares from C, for 20 points.

      == Landed ==
       ann           A -    B -    C 20   20 points
       bob           A -    B -    C 20   20 points
      The true winds:
      """)
    expect landing.contains("\nThe win is shared by ann, bob.\n")
  })
}

test "a pilot who leaves after their last order shares the win when the turn runs out"
    with scenarios {
  with_turn_time("2s", () => {
    gather("dawn", ["ann", "bob"])
    expect say("ann", "start 3").contains("\nYou have 2s for each order, or else you hold.\n")
    _ = follow("hold ".repeat(23), ["ann", "bob"])
    _ = say("ann", "hold")
    close("ann")
    wait(2s)

    transcript = receive("bob")
    expect transcript.starts_with("""
      ann has chosen.
      ann left. Pilots: bob.
      Time's up. Anyone who hasn't chosen holds.
      ann dropped a marker 3 squares from C, for 20 points.
      bob dropped a marker 3 squares from C, for 20 points.

      == Landed ==
      """)
    expect transcript.contains("\nThe win is shared by ann, bob.\n")
  })
}

test "a pilot who leaves with an order still to give gets no drop at the landing" with scenarios {
  says_quit = each(true, false)
  leaves_in_turn = each(23, 24)
  with_server(() => {
    launch("dawn", ["ann", "bob"], 3)
    _ = follow("hold ".repeat(22), ["ann", "bob"])
    _ = say("ann", "hold")
    if leaves_in_turn == 23 { depart("ann", says_quit) }
    _ = say("bob", "hold")
    if leaves_in_turn == 24 { depart("ann", says_quit) }

    result = after(say("bob", "hold"), "== Landed ==\n")
    expect result.starts_with("""
       bob           A -    B -    C 20   20 points
       ann           A -    B -    C -    0 points
      """)
    expect result.contains("\nbob wins!\n")
  })
}

test "the last turn is flown for a pilot who ordered and left, though nobody else has a marker"
    with scenarios {
  with_server(() => {
    launch("dawn", ["ann", "bob"], 3)
    for turn in 1..=23 {
      _ = say("ann", "hold")
      if turn is 11 | 19 { _ = say("bob", "drop") }
      _ = say("bob", if turn == 1 { "burn" } else if turn == 7 { "vent" } else { "hold" })
    }

    _ = say("ann", "hold")
    close("ann")
    _ = receive("bob")
    landing = say("bob", "drop")
    expect landing.starts_with("""
      bob dropped a marker 3 squares from C, for 20 points.
      ann dropped a marker 3 squares from C, for 20 points.

      == Landed ==
       bob           A 20   B 20   C 20   60 points
       ann           A -    B -    C 20   20 points
      The true winds:
      """)
    expect landing.contains("\nbob wins!\n")
  })
}

test "a last order and a quit that race a rival's last order always share the win" with scenarios {
  with_server(() => {
    launch("dawn", ["ann", "bob"], 3)
    _ = follow("hold ".repeat(23), ["ann", "bob"])
    lines = [("ann", "hold\nquit"), ("bob", "hold")]
    replies = simulate(only: [], () => tasks.map(lines, ((pilot, line)) => say(pilot, line)))
    expect (replies[1] + receive("bob")).contains("\nThe win is shared by ann, bob.\n")
  })
}

test "a contest ends with its last person, even if another is due a drop" with scenarios {
  with_server(() => {
    launch("dawn", ["ann", "bob"], 3)
    _ = follow("hold ".repeat(23), ["ann", "bob"])
    _ = say("ann", "hold")
    for pilot in ["ann", "bob"] { _ = say(pilot, "quit") }
    expect say("cat", "join dawn cat").ends_with("\ncat joined. Pilots: cat.\n")
  })
}
