// Inviting and dismissing computer pilots, and flying beside them.
import tasks
import server/scenarios { wait }
import ./errors
import ./helpers {
  after, follow, follow_with_bob, gather, launch_with_robo, receive, route_to_last_marker, say,
  with_server,
}

// The text is just robo's drops, and then a landing at which ann has all of that route's points.
fn expect_drops_and_landing(text: Str) {
  (drops, result) = text.cut_text("\n== Landed ==\n")
  expect drops.lines().all(line => line.starts_with("robo dropped a marker "))
  expect result is some(rows) and rows.contains(" ann           A 20   B 40   C 70   130 points\n")
}

test "a computer pilot counts toward the two that a flight needs" with scenarios {
  with_server(() => {
    gather("dawn", ["ann"])
    help = say("ann", "help")
    expect help.contains("\n  invite NAME ") and help.contains("\n  dismiss NAME ")
    expect say("ann", "start") == errors.too_few_pilots
    expect say("ann", "invite Robo") == "robo joined. Pilots: ann, robo (computer).\n"
    expect say("ann", "dismiss robo") == "robo left. Pilots: ann.\n"
    expect say("ann", "start") == errors.too_few_pilots
  })
}

test "inviting and dismissing are refused for a bad name, or from outside" with scenarios {
  with_server(() => {
    gather("dawn", ["ann"])
    _ = say("ann", "invite robo")
    _ = receive("new")
    for (pilot, line) in [
      ("ann", "invite robo"),
      ("ann", "invite ann"),
      ("new", "join dawn robo"),
    ] {
      expect say(pilot, line) == errors.name_taken
    }

    for line in ["dismiss ann", "dismiss zed"] {
      expect say("ann", line) == errors.no_such_computer
    }

    for line in ["invite", "dismiss a b", "invite thirteen-long"] {
      expect say("ann", line) == errors.bad_invite
    }

    for line in ["invite zed", "dismiss robo"] { expect say("new", line) == errors.not_joined }
  })
}

test "computer pilots take seats, and any person can dismiss one" with scenarios {
  with_server(() => {
    gather("dawn", ["ann"])
    for number in 1..=7 { _ = say("ann", "invite c{number}") }
    expect say("ann", "invite c8") == errors.contest_full
      and say("bob", "join dawn bob").ends_with(errors.contest_full)

    _ = say("ann", "dismiss c3")
    expect say("bob", "join dawn bob").starts_with("bob joined.")
    _ = receive("ann")
    notice = "c1 left. Pilots: ann, c2 (computer), c4 (computer), c5 (computer), c6 (computer),"
      + " c7 (computer), bob.\n"
    expect say("bob", "dismiss c1") == notice and receive("ann") == notice
  })
}

test "of those who invite and join at once, just one gets the last seat" with scenarios {
  with_server(() => {
    gather("dawn", ["ann", "bob"])
    for number in 1..=5 { _ = say("ann", "invite c{number}") }
    lines = [("ann", "invite c6"), ("bob", "invite c7"), ("cat", "join dawn cat")]
    replies = simulate(only: [], () => tasks.map(lines, ((pilot, line)) => say(pilot, line)))
    expect replies.count(reply => reply.contains(errors.contest_full)) == 2
  })
}

test "a dismissal that races the launch either comes first or is refused" with scenarios {
  with_server(() => {
    gather("dawn", ["ann", "bob"])
    _ = say("ann", "invite robo")
    lines = [("ann", "start 7"), ("bob", "dismiss robo")]
    replies = simulate(only: [], () => tasks.map(lines, ((pilot, line)) => say(pilot, line)))
    expect replies[1].contains("robo left.") != replies[1].contains(errors.in_flight)
    expect replies[1].contains("robo left.") != say("ann", "look").contains("(computer)")
  })
}

test "computer pilots don't keep a contest alive" with scenarios {
  lines: List<Text> = each(["invite robo", "quit"], ["invite robo", "start", "quit"])
  with_server(() => {
    gather("dawn", ["ann"])
    for line in lines { _ = say("ann", line) }
    expect say("new", "join dawn robo").ends_with("\nrobo joined. Pilots: robo.\n")
  })
}

test "nobody waits for a computer pilot, or changes the seats in the air" with scenarios {
  with_server(() => {
    first_turn = launch_with_robo(7)
    expect first_turn.contains(
      "\n 2 robo          10,13  middle  launching    0 points  (computer)\n"
    )
    expect first_turn.ends_with("\nYour order? (burn, hold, vent)\n")
    for line in ["invite zed", "dismiss robo"] { expect say("ann", line) == errors.in_flight }

    second_turn = say("ann", "hold")
    expect second_turn.starts_with("You chose to hold.\n\n== Turn 2 of 24 ==\n")
    expect second_turn.contains("\n 1 ann           11,13 ")
    expect not (first_turn + second_turn).contains("robo has chosen.")
  })
}

test "a computer pilot stays seated, and flies the same flight again" with scenarios {
  with_server(() => {
    flight = launch_with_robo(7) + follow("hold ".repeat(24), ["ann"])
    rows = after(flight, "== Landed ==\n").lines()[..2]
    expect rows[0].starts_with(" robo ") and rows[0].ends_with(" points  (computer)")
    expect rows[1] == " ann           A -    B -    C -    0 points"
    expect flight.contains("\nrobo wins!\n")
    expect say("ann", "start 7") + follow("hold ".repeat(24), ["ann"]) == flight
  })
}

test "two computer pilots make the same drops on seed 7 as they always have" with scenarios {
  with_server(() => {
    gather("dawn", ["ann"])
    for line in ["invite robo", "invite tin", "start 7"] { _ = say("ann", line) }

    var drops = List<Text>(), reply = ""
    for turn in 1..=24 {
      reply = say("ann", "hold")
      for line in reply.lines().filter(line => line.contains(" dropped a marker ")) {
        (pilot, target) = (line.cut(' ').0, line.cut(',').0.last_bytes(1))
        drops.push("{pilot} {target} {turn}")
      }
    }

    expect drops == ["robo C 6", "robo B 11", "tin C 13", "robo A 15", "tin B 20", "tin A 24"]
    expect reply.contains("""
      == Landed ==
       tin           A 70   B 40   C 70   180 points  (computer)
       robo          A 70   B 20   C 70   160 points  (computer)
       ann           A -    B -    C -    0 points
      The true winds:
      """)
    expect reply.contains("\ntin wins!\n")
  })
}

test "a computer pilot flies the rest at once after the last person's last marker" with scenarios {
  with_server(() => {
    _ = launch_with_robo(8)
    expect follow(route_to_last_marker, ["ann"]).contains("== Turn 9 of 24 ==")
    (own_drop, rest) = say("ann", "drop").cut('\n')
    expect own_drop == "ann dropped a marker 1 square from C, for 70 points."
    expect_drops_and_landing(rest else panic("nothing follows the drop"))
  })
}

test "a computer pilot flies the rest at once when the last person with a marker leaves"
    with scenarios {
  with_server(() => {
    gather("dawn", ["ann", "bob"])
    for line in ["invite robo", "start 8"] { _ = say("ann", line) }
    _ = follow_with_bob(route_to_last_marker, :holds)
    expect say("ann", "drop").ends_with("ann dropped a marker 1 square from C, for 70 points.\n")
    wait(50s)
    expect receive("ann") == ""

    _ = say("bob", "quit")
    (notice, rest) = receive("ann").cut('\n')
    expect notice == "bob left. Pilots: ann, robo (computer)."
    expect_drops_and_landing(rest else panic("nothing follows the notice"))
  })
}
