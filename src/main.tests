// These tests run the real main on a simulated network and clock, so a wait takes no time and a
// race can be repeated. Each connection is named after its pilot.
import tasks
import server/scenarios { close, wait }
import ./scenes/errors
import ./scenes/helpers {
  after, follow, follow_with_bob, gather, launch, launch_with_robo, receive, route_to_last_marker,
  say, with_server, with_turn_time,
}

test "a computer pilot counts toward the two that a flight needs" with scenarios {
  with_server(() => {
    gather("dawn", ["ann"])
    help = say("ann", "help")
    expect help.contains("\n  invite NAME ") and help.contains("\n  dismiss NAME ")
    expect say("ann", "start") == errors.too_few_pilots
    expect say("ann", "invite Robo") == "robo joined. Pilots: ann, robo (computer).\n"
    expect say("ann", "dismiss robo") == "robo left. Pilots: ann.\n"
    expect say("ann", "start") == errors.too_few_pilots
  })
}

test "inviting and dismissing are refused for a bad name, or from outside" with scenarios {
  with_server(() => {
    gather("dawn", ["ann"])
    _ = say("ann", "invite robo")
    _ = receive("new")
    for (pilot, line) in [
      ("ann", "invite robo"),
      ("ann", "invite ann"),
      ("new", "join dawn robo"),
    ] {
      expect say(pilot, line) == errors.name_taken
    }

    for line in ["dismiss ann", "dismiss zed"] {
      expect say("ann", line) == errors.no_such_computer
    }

    for line in ["invite", "dismiss a b", "invite thirteen-long"] {
      expect say("ann", line) == errors.bad_invite
    }

    for line in ["invite zed", "dismiss robo"] { expect say("new", line) == errors.not_joined }
  })
}

test "computer pilots take seats, and any person can dismiss one" with scenarios {
  with_server(() => {
    gather("dawn", ["ann"])
    for number in 1..=7 { _ = say("ann", "invite c{number}") }
    expect say("ann", "invite c8") == errors.contest_full
      and say("bob", "join dawn bob").ends_with(errors.contest_full)

    _ = say("ann", "dismiss c3")
    expect say("bob", "join dawn bob").starts_with("bob joined.")
    _ = receive("ann")
    notice = "c1 left. Pilots: ann, c2 (computer), c4 (computer), c5 (computer), c6 (computer),"
      + " c7 (computer), bob.\n"
    expect say("bob", "dismiss c1") == notice and receive("ann") == notice
  })
}

test "nobody waits for a computer pilot, or changes the seats in the air" with scenarios {
  with_server(() => {
    first_turn = launch_with_robo(7)
    expect first_turn.contains(
      "\n 2 robo          10,13  middle  launching    0 points  (computer)\n"
    )
    expect first_turn.ends_with("\nYour order? (burn, hold, vent)\n")
    for line in ["invite zed", "dismiss robo"] { expect say("ann", line) == errors.in_flight }

    second_turn = say("ann", "hold")
    expect second_turn.starts_with("You chose to hold.\n\n== Turn 2 of 24 ==\n")
    expect second_turn.contains("\n 1 ann           11,13 ")
    expect not (first_turn + second_turn).contains("robo has chosen.")
  })
}

test "a computer pilot stays seated, and flies the same flight again" with scenarios {
  with_server(() => {
    flight = launch_with_robo(7) + follow("hold ".repeat(24), ["ann"])
    rows = after(flight, "== Landed ==\n").lines()[..2]
    expect rows[0].starts_with(" robo ") and rows[0].ends_with(" points  (computer)")
    expect rows[1] == " ann           A -    B -    C -    0 points"
    expect flight.contains("\nrobo wins!\n")
    expect say("ann", "start 7") + follow("hold ".repeat(24), ["ann"]) == flight
  })
}

test "two computer pilots make the same drops on seed 7 as they always have" with scenarios {
  with_server(() => {
    gather("dawn", ["ann"])
    for line in ["invite robo", "invite tin", "start 7"] { _ = say("ann", line) }

    var drops = List<Text>(), reply = ""
    for turn in 1..=24 {
      reply = say("ann", "hold")
      for line in reply.lines().filter(line => line.contains(" dropped a marker ")) {
        (pilot, target) = (line.cut(' ').0, line.cut(',').0.last_bytes(1))
        drops.push("{pilot} {target} {turn}")
      }
    }

    expect drops == ["robo C 6", "robo B 11", "tin C 13", "robo A 15", "tin B 20", "tin A 24"]
    expect reply.contains("""
      == Landed ==
       tin           A 70   B 40   C 70   180 points  (computer)
       robo          A 70   B 20   C 70   160 points  (computer)
       ann           A -    B -    C -    0 points
      The true winds:
      """)
    expect reply.contains("\ntin wins!\n")
  })
}

// The text is just robo's drops, and then a landing at which ann has all of that route's points.
fn expect_drops_and_landing(text: Str) {
  (drops, result) = text.cut_text("\n== Landed ==\n")
  expect drops.lines().all(line => line.starts_with("robo dropped a marker "))
  expect result is some(rows) and rows.contains(" ann           A 20   B 40   C 70   130 points\n")
}

test "a computer pilot flies the rest at once after the last person's last marker" with scenarios {
  with_server(() => {
    _ = launch_with_robo(8)
    expect follow(route_to_last_marker, ["ann"]).contains("== Turn 9 of 24 ==")
    (own_drop, rest) = say("ann", "drop").cut('\n')
    expect own_drop == "ann dropped a marker 1 square from C, for 70 points."
    expect_drops_and_landing(rest else panic("nothing follows the drop"))
  })
}

test "a computer pilot flies the rest at once when the last person with a marker leaves"
    with scenarios {
  with_server(() => {
    gather("dawn", ["ann", "bob"])
    for line in ["invite robo", "start 8"] { _ = say("ann", line) }
    _ = follow_with_bob(route_to_last_marker, :holds)
    expect say("ann", "drop").ends_with("ann dropped a marker 1 square from C, for 70 points.\n")
    wait(50s)
    expect receive("ann") == ""

    _ = say("bob", "quit")
    (notice, rest) = receive("ann").cut('\n')
    expect notice == "bob left. Pilots: ann, robo (computer)."
    expect_drops_and_landing(rest else panic("nothing follows the notice"))
  })
}

test "computer pilots don't keep a contest alive" with scenarios {
  lines: List<Text> = each(["invite robo", "quit"], ["invite robo", "start", "quit"])
  with_server(() => {
    gather("dawn", ["ann"])
    for line in lines { _ = say("ann", line) }
    expect say("new", "join dawn robo").ends_with("\nrobo joined. Pilots: robo.\n")
  })
}

test "of those who invite and join at once, just one gets the last seat" with scenarios {
  with_server(() => {
    gather("dawn", ["ann", "bob"])
    for number in 1..=5 { _ = say("ann", "invite c{number}") }
    lines = [("ann", "invite c6"), ("bob", "invite c7"), ("cat", "join dawn cat")]
    replies = simulate(only: [], () => tasks.map(lines, ((pilot, line)) => say(pilot, line)))
    expect replies.count(reply => reply.contains(errors.contest_full)) == 2
  })
}

test "a dismissal that races the launch either comes first or is refused" with scenarios {
  with_server(() => {
    gather("dawn", ["ann", "bob"])
    _ = say("ann", "invite robo")
    lines = [("ann", "start 7"), ("bob", "dismiss robo")]
    replies = simulate(only: [], () => tasks.map(lines, ((pilot, line)) => say(pilot, line)))
    expect replies[1].contains("robo left.") != replies[1].contains(errors.in_flight)
    expect replies[1].contains("robo left.") != say("ann", "look").contains("(computer)")
  })
}

const log_headings = " turn  order  layer  band    over        drift  to     burns\n"

test "a log has a row for each turn that a pilot has flown" with scenarios {
  with_server(() => {
    _ = launch_with_robo(7)
    expect say("ann", "help").contains("\n  log [NAME] ")
    _ = follow("burn burn hold vent", ["ann"])
    for line in ["log", "LOG Ann"] {
      expect say("ann", line) == """
        Log of ann:
         turn  order  layer  band    over        drift  to     burns
         1     burn   3      middle  north-west  E1     11,13  9
         2     burn   4      middle  north-west  SE2    13,11  8
         3     hold   5      high    north-west  S3     13,8   8
         4     vent   4      middle  south-west  NW1    12,9   8

        """
    }
  })
}

test "a log follows a balloon into another region, and across the map's edge" with scenarios {
  with_server(() => {
    _ = launch_with_robo(7)
    _ = follow("vent " + "hold ".repeat(7), ["ann"])
    log = say("ann", "log")
    expect after(log, log_headings).lines().size == 8
    expect log.ends_with("""
       7     hold   2      low     north-west  N1     10,0   10
       8     hold   2      low     south-west  SW1    9,19   10

      """)
  })
}

test "a log leaves out the turn that's being chosen, and nobody else hears of it" with scenarios {
  with_server(() => {
    gather("dawn", ["ann", "bob"])
    for line in ["invite robo", "start 7", "burn"] { _ = say("ann", line) }
    _ = receive("bob")
    expect say("ann", "log") == "Log of ann:\n" + log_headings
    expect say("ann", "log robo") == "Log of robo:\n" + log_headings
    expect receive("bob") == ""

    _ = say("bob", "hold")
    _ = receive("ann")
    expect say("ann", "log")
      == "Log of ann:\n{log_headings} 1     burn   3      middle  north-west  E1     11,13  9\n"
  })
}

test "a log has no order for a turn that ran out" with scenarios {
  with_turn_time("1s", () => {
    _ = launch_with_robo(7)
    wait(1s)
    expect receive("ann").starts_with("Time's up.")
    expect after(say("ann", "log"), log_headings)
      .starts_with(" 1     -      3      middle  north-west  E1     11,13  10\n")
  })
}

test "a log goes on after a pilot's last marker" with scenarios {
  with_server(() => {
    launch("dawn", ["ann", "bob"], 8)
    _ = follow_with_bob(route_to_last_marker, :holds)
    _ = say("ann", "drop")
    _ = say("bob", "hold")
    expect receive("ann").contains("== Turn 10 of 24 ==")
    expect say("ann", "log").ends_with("""
       8     vent   5      high    south-east  N3     24,5   6
       9     -      5      high    south-east  N3     24,8   6

      """)
  })
}

test "a log is refused for a bad name, from outside, on the ground, or for a stranger"
    with scenarios {
  with_server(() => {
    gather("dawn", ["ann"])
    _ = receive("new")
    for line in ["log", "log zed"] {
      expect say("ann", line) == errors.not_in_flight
      expect say("new", line) == errors.not_joined
    }

    for pilot in ["ann", "new"] { expect say(pilot, "log a b") == errors.bad_log }

    for line in ["invite robo", "start 7"] { _ = say("ann", line) }
    expect say("ann", "log zed") == errors.no_such_pilot
    for line in ["log a b", "log thirteen-long"] { expect say("ann", line) == errors.bad_log }
  })
}

test "the logs end with the landing, and the next flight's are empty" with scenarios {
  with_server(() => {
    _ = launch_with_robo(7)
    expect follow("hold ".repeat(24), ["ann"]).contains("== Landed ==")
    expect say("ann", "log") == errors.not_in_flight

    _ = say("ann", "start 7")
    expect say("ann", "log") == "Log of ann:\n" + log_headings
    expect say("ann", "log robo") == "Log of robo:\n" + log_headings
  })
}

test "a rival's log has no order, layer or burns, even once they've left" with scenarios {
  with_server(() => {
    launch("dawn", ["ann", "bob"], 7)
    _ = follow("burn burn", ["ann", "bob"])
    log = """
      Log of bob:
       turn  order  layer  band    over        drift  to     burns
       1     -      -      middle  north-west  E1     11,13  -
       2     -      -      middle  north-west  SE2    13,11  -

      """
    expect say("ann", "log bob") == log

    close("bob")
    _ = say("ann", "hold")
    expect say("ann", "log bob")
      == log + " 3     -      -      high    north-west  S3     13,8   -\n"
  })
}

test "a log that races the turn's last order has all of that turn or none of it" with scenarios {
  with_server(() => {
    launch("dawn", ["ann", "bob"], 7)
    _ = say("ann", "burn")
    lines = [("ann", "log"), ("bob", "hold")]
    replies = simulate(only: [], () => tasks.map(lines, ((pilot, line)) => say(pilot, line)))
    (earlier, _) = replies[0].cut_text("Log of ann:\n")
    rest = after(replies[0], log_headings)
    if earlier.contains("== Turn 2 of 24 ==") {
      expect rest == " 1     burn   3      middle  north-west  E1     11,13  9\n"
    } else {
      expect rest.starts_with("bob has chosen.\n")
    }

    expect not replies[1].contains("Log of")
  })
}
