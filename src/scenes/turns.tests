// Giving orders, and what a turn shows.
import tasks
import server/scenarios { close }
import ./errors
import ./helpers { after, follow_with_bob, gather, launch, receive, say, with_server }

test "a burn lifts on the following turn, and can't be taken back" with scenarios {
  with_server(() => {
    launch("dawn", ["ann", "bob"], 1)
    expect say("ann", "burn") == "You chose to burn.\n"
    expect say("ann", "hold") == errors.already_ordered
    expect say("ann", "look").ends_with("You chose to burn. Still choosing: bob.\n")

    _ = say("bob", "hold")
    second_turn = receive("ann")
    expect second_turn.contains("in layer 3, rising to 4 this turn, with 9 burns left.")
    expect second_turn.ends_with("Your order? (burn, hold)\n")
    expect say("ann", "vent") == errors.rising

    _ = say("bob", "hold")
    expect say("ann", "hold").contains("in layer 4, with 9 burns left.")
  })
}

test "a pilot can't vent below layer 1, or burn above layer 6" with scenarios {
  with_server(() => {
    launch("dawn", ["ann", "bob"], 7)
    _ = follow_with_bob("vent vent", :holds)
    expect say("ann", "vent") == errors.floor

    expect after(follow_with_bob("burn ".repeat(5), :holds), "== Turn 8 of 24 ==")
      .ends_with("\nYour order? (hold)\n")
    expect say("ann", "burn") == errors.ceiling
  })
}

test "a pilot runs out of fuel after ten burns" with scenarios {
  with_server(() => {
    launch("dawn", ["ann", "bob"], 7)
    route = "burn burn hold vent vent ".repeat(3) + "burn hold vent burn burn"
    expect after(follow_with_bob(route, :holds), "== Turn 21 of 24 ==")
      .contains(" in layer 4, rising to 5 this turn, with 1 burn left.\n")
    expect after(follow_with_bob("burn", :holds), "== Turn 22 of 24 ==")
      .contains(" with 0 burns left.\n")
    expect say("ann", "burn") == errors.no_fuel
  })
}

test "eight pilots who order at once fly exactly one turn" with scenarios {
  with_server(() => {
    pilots = ["a", "b", "c", "d", "e", "f", "g", "h"]
    launch("dawn", pilots, 1)
    replies = simulate(only: [], () => tasks.map(pilots, pilot => say(pilot, "vent")))
    for index, pilot in pilots {
      transcript = replies[index] + receive(pilot)
      expect transcript.count(" has chosen.") == 7 and transcript.count("== Turn") == 1
      expect transcript.contains("== Turn 2 of 24 ==") and transcript.contains(" in layer 2,")
    }
  })
}

test "a rival is told the same whether a pilot burns or holds" with scenarios {
  with_server(() => {
    transcripts = ["burn", "hold"].map(order => {
      launch(order, ["ann", "bob"], 1)
      _ = say("bob", order)
      transcript = receive("ann") + say("ann", "look") + say("ann", "vent")
      for pilot in ["ann", "bob"] { close(pilot) }
      transcript
    })

    expect transcripts[0] == transcripts[1]
    expect transcripts[0].starts_with("bob has chosen.\n") and transcripts[0].contains("Turn 2 of")
  })
}

test "a turn shows the map, the rivals and the pilot's own instruments" with scenarios {
  with_server(() => {
    launch("dawn", ["ann", "bob", "cat", "dan"], 2)
    for _ in 0..2 {
      for (pilot, order) in [("bob", "vent"), ("cat", "vent"), ("dan", "hold"), ("ann", "burn")] {
        _ = say(pilot, order)
      }
    }

    expect say("ann", "look") == """

      == Turn 3 of 24 ==
         +-------------------------------+-------------------------------+
      19 |                               |                               |
      18 |                 . . . . . . . |                               |
      17 |                 . . . . . . . |   . . . . . . .               |
      16 |                 . . . . . . . |   . . . . . . .               |
      15 |                 . . . C . . . |   . . . . . . .               |
      14 |                 . . . . . . . |   . . . B . . .               |
      13 |                 . . . . . . . |   . . . . . . .               |
      12 |                 . . . . . . . |   . . . . . . .               |
      11 |                               |   . . . . . . .               |
      10 |                               |                               |
         +-------------------------------+-------------------------------+
       9 |                               |                               |
       8 |                               |           . . . . . . .       |
       7 |                               |           . . . . . . .       |
       6 |                               |           . . . . . . .       |
       5 |                               |           . . . A . . .       |
       4 |       *                       |           . . . . . . .       |
       3 |       @                       |           . . . . . . .       |
       2 |         4                     |           . . . . . . .       |
       1 |                               |                               |
       0 |                               |                               |
         +-------------------------------+-------------------------------+
           0         5         10          15        20        25
       1 ann           3,3    middle  drifted W1   0 points
       2 bob           3,4    low     drifted N1   0 points
       3 cat           3,4    low     drifted N1   0 points
       4 dan           4,2    middle  drifted S1   0 points
      You're over the south-west in layer 4, rising to 5 this turn, with 8 burns left.
      Winds here: 1:SW1/N1  2:SW1/N1  3:S1  [4:W1]  5:?  6:?
      Targets: A 2 north, 10 west; B 9 south, 14 west; C 8 south, 8 east.
      Your order? (burn, hold)

      """
  })
}

test "a pilot who has chosen is shown just the people who are still choosing" with scenarios {
  with_server(() => {
    gather("dawn", ["ann", "bob", "cat"])
    for line in ["invite robo", "start 7"] { _ = say("ann", line) }
    _ = say("bob", "vent")
    expect say("bob", "look").ends_with("\nYou chose to vent. Still choosing: ann, cat.\n")

    close("cat")
    expect say("bob", "look").ends_with("\nYou chose to vent. Still choosing: ann.\n")
  })
}

test "a notebook fills from a pilot's own layer, and from watching rivals" with scenarios {
  with_server(() => {
    launch("dawn", ["ann", "bob", "cat"], 2)
    for pilot in ["bob", "cat"] { _ = say(pilot, "vent") }
    expect say("ann", "hold").contains("Winds here: 1:SW1?  2:SW1?  [3:S1]  4:?  5:?  6:?\n")

    _ = say("bob", "hold")
    _ = say("cat", "vent")
    expect say("ann", "hold").contains("Winds here: 1:SW1/N1  2:SW1/N1  [3:S1]  4:?  5:?  6:?\n")
    expect say("bob", "look").contains("Winds here: 1:N1  [2:SW1]  3:S1  4:?  5:?  6:?\n")
    expect say("ann", "notebook").starts_with("""
       layer     north-west  north-east  south-west  south-east
       6 high    ?           ?           ?           ?
       5 high    ?           ?           ?           ?
       4 middle  ?           ?           ?           ?
       3 middle  ?           ?           S1          ?
       2 low     ?           ?           SW1/N1      ?
       1 low     ?           ?           SW1/N1      ?
      """)
  })
}
