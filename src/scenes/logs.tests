// Reading one's own log, and a rival's.
import tasks
import server/scenarios { close, wait }
import ./errors
import ./helpers {
  after, follow, follow_with_bob, gather, launch, launch_with_robo, receive, route_to_last_marker,
  say, with_server, with_turn_time,
}

const log_headings = " turn  order  layer  band    over        drift  to     burns\n"

test "a log has a row for each turn that a pilot has flown" with scenarios {
  with_server(() => {
    _ = launch_with_robo(7)
    expect say("ann", "help").contains("\n  log [NAME] ")
    _ = follow("burn burn hold vent", ["ann"])
    for line in ["log", "LOG Ann"] {
      expect say("ann", line) == """
        Log of ann:
         turn  order  layer  band    over        drift  to     burns
         1     burn   3      middle  north-west  E1     11,13  9
         2     burn   4      middle  north-west  SE2    13,11  8
         3     hold   5      high    north-west  S3     13,8   8
         4     vent   4      middle  south-west  NW1    12,9   8

        """
    }
  })
}

test "a log follows a balloon into another region, and across the map's edge" with scenarios {
  with_server(() => {
    _ = launch_with_robo(7)
    _ = follow("vent " + "hold ".repeat(7), ["ann"])
    log = say("ann", "log")
    expect after(log, log_headings).lines().size == 8
    expect log.ends_with("""
       7     hold   2      low     north-west  N1     10,0   10
       8     hold   2      low     south-west  SW1    9,19   10

      """)
  })
}

test "a log leaves out the turn that's being chosen, and nobody else hears of it" with scenarios {
  with_server(() => {
    gather("dawn", ["ann", "bob"])
    for line in ["invite robo", "start 7", "burn"] { _ = say("ann", line) }
    _ = receive("bob")
    expect say("ann", "log") == "Log of ann:\n" + log_headings
    expect say("ann", "log robo") == "Log of robo:\n" + log_headings
    expect receive("bob") == ""

    _ = say("bob", "hold")
    _ = receive("ann")
    expect say("ann", "log")
      == "Log of ann:\n{log_headings} 1     burn   3      middle  north-west  E1     11,13  9\n"
  })
}

test "a log has no order for a turn that ran out" with scenarios {
  with_turn_time("1s", () => {
    _ = launch_with_robo(7)
    wait(1s)
    expect receive("ann").starts_with("Time's up.")
    expect after(say("ann", "log"), log_headings)
      .starts_with(" 1     -      3      middle  north-west  E1     11,13  10\n")
  })
}

test "a log goes on after a pilot's last marker" with scenarios {
  with_server(() => {
    launch("dawn", ["ann", "bob"], 8)
    _ = follow_with_bob(route_to_last_marker, :holds)
    _ = say("ann", "drop")
    _ = say("bob", "hold")
    expect receive("ann").contains("== Turn 10 of 24 ==")
    expect say("ann", "log").ends_with("""
       8     vent   5      high    south-east  N3     24,5   6
       9     -      5      high    south-east  N3     24,8   6

      """)
  })
}

test "a log is refused for a bad name, from outside, on the ground, or for a stranger"
    with scenarios {
  with_server(() => {
    gather("dawn", ["ann"])
    _ = receive("new")
    for line in ["log", "log zed"] {
      expect say("ann", line) == errors.not_in_flight
      expect say("new", line) == errors.not_joined
    }

    for pilot in ["ann", "new"] { expect say(pilot, "log a b") == errors.bad_log }

    for line in ["invite robo", "start 7"] { _ = say("ann", line) }
    expect say("ann", "log zed") == errors.no_such_pilot
    for line in ["log a b", "log thirteen-long"] { expect say("ann", line) == errors.bad_log }
  })
}

test "the logs end with the landing, and the next flight's are empty" with scenarios {
  with_server(() => {
    _ = launch_with_robo(7)
    expect follow("hold ".repeat(24), ["ann"]).contains("== Landed ==")
    expect say("ann", "log") == errors.not_in_flight

    _ = say("ann", "start 7")
    expect say("ann", "log") == "Log of ann:\n" + log_headings
    expect say("ann", "log robo") == "Log of robo:\n" + log_headings
  })
}

test "a rival's log has no order, layer or burns, even once they've left" with scenarios {
  with_server(() => {
    launch("dawn", ["ann", "bob"], 7)
    _ = follow("burn burn", ["ann", "bob"])
    log = """
      Log of bob:
       turn  order  layer  band    over        drift  to     burns
       1     -      -      middle  north-west  E1     11,13  -
       2     -      -      middle  north-west  SE2    13,11  -

      """
    expect say("ann", "log bob") == log

    close("bob")
    _ = say("ann", "hold")
    expect say("ann", "log bob")
      == log + " 3     -      -      high    north-west  S3     13,8   -\n"
  })
}

test "a log that races the turn's last order has all of that turn or none of it" with scenarios {
  with_server(() => {
    launch("dawn", ["ann", "bob"], 7)
    _ = say("ann", "burn")
    lines = [("ann", "log"), ("bob", "hold")]
    replies = simulate(only: [], () => tasks.map(lines, ((pilot, line)) => say(pilot, line)))
    (earlier, _) = replies[0].cut_text("Log of ann:\n")
    rest = after(replies[0], log_headings)
    if earlier.contains("== Turn 2 of 24 ==") {
      expect rest == " 1     burn   3      middle  north-west  E1     11,13  9\n"
    } else {
      expect rest.starts_with("bob has chosen.\n")
    }

    expect not replies[1].contains("Log of")
  })
}
