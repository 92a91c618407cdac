// Lines, mistakes, silence, slow readers and shutting down.
import server/scenarios { checkpoint, send_sigterm, wait, write_bytes }
import ./errors
import ./helpers { gather, launch, receive, say, send, with_server, with_turn_time }

test "a mistake is explained, and the player can try again" with scenarios {
  with_server(() => {
    gather("dawn", ["ann"])
    _ = receive("bob")
    expect say("bob", "fly") == errors.unknown_command
    expect say("bob", "help").starts_with("Commands:\n")
    expect say("bob", "join dawn ANN") == errors.name_taken
    expect say("bob", "\r\njoin dawn bob\r") == "bob joined. Pilots: ann, bob.\n"
    expect say("bob", "join dusk bob") == errors.already_joined
  })
}

test "in the air, a bad line is refused for its form, and a good one whatever its name"
    with scenarios {
  with_server(() => {
    launch("dawn", ["ann", "bob"], 7)
    for line in ["invite ann", "dismiss ann", "dismiss zed"] {
      expect say("ann", line) == errors.in_flight
    }

    expect say("ann", "invite thirteen-long") == errors.bad_invite
    expect say("ann", "start x") == errors.bad_seed
    expect say("ann", "join dusk") == errors.bad_join
  })
}

test "a line can be 256 bytes and no more, and can arrive around a notice" with scenarios {
  with_server(() => {
    launch("dawn", ["ann", "bob", "cat"], 2)
    expect send("ann", "\n  \nbu") == ""
    _ = say("bob", "hold")
    expect say("ann", "rn") == "bob has chosen.\nYou chose to burn.\n"
    expect say("ann", "help".pad_end(256)).starts_with("Commands:\n")
    expect say("ann", "help".pad_end(257)) == "That line is too long. Goodbye.\n"
  })
}

test "a line that's too long ends the connection, and frees the name" with scenarios {
  with_server(() => {
    gather("dawn", ["ann", "bob"])
    expect say("bob", "x".repeat(300)) == "That line is too long. Goodbye.\n"
    expect receive("ann") == "bob left. Pilots: ann.\n"
    expect say("other", "join dawn bob").ends_with("bob joined. Pilots: ann, bob.\n")
  })
}

test "only a player who hasn't joined is dropped for silence" with scenarios {
  with_server(() => {
    gather("dawn", ["ann"])
    _ = receive("bob")
    wait(11m)
    expect receive("bob") == "You were silent for too long. Goodbye.\n"
    expect say("ann", "help").starts_with("Commands:\n")
  })
}

test "a player who stops in the middle of a line is dropped, even while notices arrive"
    with scenarios {
  with_server(() => {
    gather("dawn", ["ann", "bob"])
    _ = send("bob", "sta")
    wait(9m)
    gather("dawn", ["cat"])
    expect receive("ann") == "cat joined. Pilots: ann, bob, cat.\n"
    wait(2m)
    expect receive("ann") == "bob left. Pilots: ann, cat.\n"
  })
}

test "a rival who stops reading doesn't hold up the flight, and is cut off" with scenarios {
  with_server(() => {
    launch("dawn", ["ann", "bob"], 2)
    _ = write_bytes("bob", "hold\n" + "look\n".repeat(200), 0s)
    expect say("ann", "hold").contains("== Turn 2 of 24 ==")
    wait(65s)
    expect receive("ann").contains("bob left. Pilots: ann.\n")
  })
}

test "a player who falls 64 KB behind is told so, and loses their seat" with scenarios {
  with_turn_time("1s", () => {
    launch("dawn", ["ann", "bob"], 2)

    // The looks fill bob's socket, and then two flights' turns overflow his outbox.
    _ = write_bytes("bob", "look\n".repeat(40), 0s)
    for _ in 0..2 {
      wait(27s)
      _ = say("ann", "start")
    }

    expect receive("bob").ends_with("You fell too far behind. Goodbye.\n")
    expect receive("ann").contains("bob left. Pilots: ann.\n")
  })
}

test "a shutdown doesn't wait for an idle player" with scenarios {
  with_server(() => {
    gather("dawn", ["ann"])
    since = checkpoint()
    send_sigterm()
    expect since.exit_codes() == [0]
    expect checkpoint().at - since.at < 1000
  })
}
