// What happens when a turn's time runs out.
import tasks
import server/scenarios { wait }
import ./helpers {
  after, follow, gather, launch, launch_with_robo, receive, say, with_server, with_turn_time,
}

test "a silent pilot holds when time is up, and each turn gets the whole time" with scenarios {
  with_server(() => {
    launch("dawn", ["ann", "bob"], 2)
    wait(30s)
    _ = follow("hold", ["ann", "bob"])
    expect say("ann", "vent") == "You chose to vent.\n"
    wait(58s)
    expect receive("ann") == ""

    wait(2s)
    expect receive("ann").starts_with("Time's up. Anyone who hasn't chosen holds.\n\n== Turn 3 of")
    expect say("ann", "look").contains(" in layer 2,") and receive("bob").contains(" in layer 3,")
  })
}

test "a person beside a computer pilot gets the whole time for each turn" with scenarios {
  with_server(() => {
    _ = launch_with_robo(7)
    wait(59s)
    expect receive("ann") == ""
    wait(2s)
    expect receive("ann").starts_with("Time's up. Anyone who hasn't chosen holds.\n\n== Turn 2 of")
  })
}

test "a rival who keeps talking doesn't put the deadline off" with scenarios {
  with_server(() => {
    launch("dawn", ["ann", "bob"], 2)
    _ = say("ann", "hold")
    for line in ["look", "notebook", "drop", "start", "help", "join dawn bob"] {
      wait(9s)
      _ = say("bob", line)
    }

    expect receive("ann") == ""
    wait(6s)
    expect receive("ann").starts_with("Time's up.")
  })
}

test "a burn that races the deadline is carried out exactly once" with scenarios {
  delay = each(0..8)
  with_turn_time("2s", () => {
    launch("dawn", ["ann", "bob", "cat"], 2)
    wait(1s + 100ms * delay)
    replies = simulate(only: [], () => tasks.map(["ann", "bob"], pilot => say(pilot, "burn")))
    wait(8s)
    for index, pilot in ["ann", "bob"] {
      transcript = replies[index] + receive(pilot)
      expect transcript.count("You chose to burn.") == 1 and transcript.count("rising to") == 1
      expect after(transcript, "rising to 4").contains("in layer 4, with 9 burns left.")
    }
  })
}

test "a flight lands by itself if everyone is silent, and then the clock stops" with scenarios {
  with_turn_time("2s", () => {
    launch("dawn", ["ann", "bob"], 2)
    wait(60s)
    transcript = receive("ann")
    expect transcript.count("Time's up.") == 24 and transcript.count("== Landed ==") == 1
    wait(10s)
    expect receive("ann") == ""
  })
}

test "contests don't hear each other, and each keeps its own time" with scenarios {
  with_server(() => {
    launch("dawn", ["ann", "bob"], 2)
    wait(30s)
    expect say("other ann", "join dusk ann").ends_with("ann joined. Pilots: ann.\n")
    gather("dusk", ["cat"])
    _ = say("other ann", "start 3")
    _ = say("other ann", "vent")
    expect receive("ann") == "" and say("ann", "burn") == "You chose to burn.\n"

    _ = receive("cat")
    wait(31s)
    expect receive("ann").starts_with("Time's up.") and receive("cat") == ""
    wait(30s)
    expect receive("cat").starts_with("Time's up.")
  })
}
