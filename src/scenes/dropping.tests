// Dropping markers, in time or late, and the landing that scores them.
import server/scenarios { close, wait }
import ./errors
import ./helpers {
  after, follow, follow_with_bob, gather, launch, launch_with_robo, receive, say, winning_route,
  with_server, with_turn_time,
}

test "a drop for some points is carried out only if it would score them" with scenarios {
  with_server(() => {
    launch("dawn", ["ann", "bob"], 13)
    expect say("ann", "help").contains("\n  drop [POINTS] ")
    expect after(follow("hold ".repeat(6), ["ann", "bob"]), "== Turn 7 of 24 ==").contains(
      "\nTargets: A 1 south (`drop 70` scores 70); B 9 north, 14 east; C 1 north, 12 east.\n"
    )
    expect say("ann", "drop 71") == errors.too_few_points and receive("bob") == ""

    notice = "ann dropped a marker 1 square from A, for 70 points.\n"
    expect say("ann", "DROP 70") == notice and receive("bob") == notice
    expect say("ann", "drop 100") == errors.already_marked
  })
}

test "a drop is refused for bad points before anything else" with scenarios {
  line = each("drop 0", "drop 101", "drop -20", "drop a", "drop 70 70")
  with_server(() => {
    gather("dawn", ["ann", "bob"])
    _ = receive("new")
    for pilot in ["ann", "new"] { expect say(pilot, line) == errors.bad_drop }
    expect say("ann", "drop 70") == errors.not_in_flight
    expect say("new", "drop 70") == errors.not_joined

    _ = say("ann", "start 13")
    expect say("ann", line) == errors.bad_drop
  })
}

test "an offered drop that misses the deadline keeps its marker, and a bare one doesn't"
    with scenarios {
  with_turn_time("1s", () => {
    _ = launch_with_robo(13)
    _ = follow("hold ".repeat(6), ["ann"])
    wait(800ms)
    expect receive("ann").starts_with("Time's up.")
    expect say("ann", "drop 70") == errors.too_few_points
    expect say("ann", "drop") == "ann dropped a marker 3 squares from A, for 20 points.\n"
  })
}

test "an offered drop that a rival's order overtakes keeps its marker" with scenarios {
  with_server(() => {
    launch("dawn", ["ann", "bob"], 13)
    _ = follow("hold ".repeat(7), ["ann", "bob"])
    expect say("ann", "drop 70") == errors.too_few_points
    expect say("ann", "look").contains("A 3 south (`drop 20` scores 20)")

    _ = follow("hold", ["ann", "bob"])
    expect say("ann", "drop 70") == errors.out_of_reach
  })
}

test "a late drop may score more than its offer" with scenarios {
  with_server(() => {
    launch("dawn", ["ann", "bob"], 13)
    expect after(follow("hold ".repeat(4), ["ann", "bob"]), "== Turn 5 of 24 ==")
      .contains("A 3 north (`drop 20` scores 20)")
    _ = follow("hold", ["ann", "bob"])
    expect say("ann", "drop 20") == "ann dropped a marker 1 square from A, for 70 points.\n"
  })
}

test "nobody waits for a pilot whose markers are all down" with scenarios {
  with_server(() => {
    launch("dawn", ["ann", "bob"], 2)
    _ = follow_with_bob(winning_route, :copies_ann)
    expect say("ann", "look").ends_with("Your markers are all down. Enjoy the view.\n")
    expect say("ann", "vent") == errors.markers_down
    transcript = follow("hold ".repeat(14), ["bob"])
    expect transcript.contains("== Turn 24 of 24 ==") and transcript.contains("\nann wins!\n")
  })
}

test "a flight lands when the last marker is down, and can be flown again" with scenarios {
  with_server(() => {
    launch("dawn", ["ann", "bob"], 2)
    expect say("ann", "drop") == errors.out_of_reach
    transcript = follow(winning_route, ["ann", "bob"])
    expect transcript.count("(`drop ") >= 3
    expect transcript.count("bob dropped a marker") == 3
    expect transcript.cut_text("== Landed ==\n").1 == """
       ann           A 70   B 40   C 40   150 points
       bob           A 70   B 40   C 40   150 points
      The true winds:
       layer     north-west  north-east  south-west  south-east
       6 high    NE3         N3          E2          SE3
       5 high    SE2         SE3         SE3         NW2
       4 middle  E2          E2          W1          E2
       3 middle  NW2         NE1         S1          W1
       2 low     W1          SW1         SW1         S1
       1 low     S1          S1          N1          N1
      The win is shared by ann, bob.
      Say `start` for a new sky, or `start 2` to fly this one again.

      """
    expect say("bob", "start 2")
      .starts_with("bob launched the balloons into a sky of their choice, seed 2.\n")
    expect receive("ann").contains("== Turn 1 of 24 ==")
  })
}

test "the landing drops a forgotten marker, and it counts toward the win" with scenarios {
  ends_by_time = each(true, false)
  with_server(() => {
    // On seed 3, a balloon that only holds ends three squares from C.
    launch("dawn", ["ann", "bob", "cat"], 3)
    close("cat")
    _ = say("bob", "vent")
    _ = say("ann", "hold")
    _ = follow("hold ".repeat(22), ["ann", "bob"])
    _ = say("ann", "hold")
    if ends_by_time { wait(61s) } else { _ = say("bob", "hold") }

    transcript = receive("ann")
    expect transcript.contains("""
      ann dropped a marker 3 squares from C, for 20 points.

      == Landed ==
       ann           A -    B -    C 20   20 points
       bob           A -    B -    C -    0 points
       cat           A -    B -    C -    0 points
      """)
    expect transcript.contains("\nann wins!\n")
  })
}

test "the landing may drop a marker for less than the last turn offered" with scenarios {
  with_server(() => {
    launch("dawn", ["ann", "bob"], 38)
    expect after(follow("hold ".repeat(23), ["ann", "bob"]), "== Turn 24 of 24 ==")
      .contains("B right below you (`drop 100` scores 100)")
    expect follow("hold", ["ann", "bob"])
      .contains("\nann dropped a marker 2 squares from B, for 40 points.\n")
    expect say("ann", "drop 100") == errors.not_in_flight
  })
}
