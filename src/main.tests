// These tests run the real main on a simulated network and clock, so a wait takes no time and a
// race can be repeated. Each connection is named after its pilot.
import tasks
import server/scenarios { checkpoint, close, send_sigterm, wait, write_bytes }

fn with_server(scenario: fn()) {
  scenarios.run(main, settings: ["--listen", "127.0.0.1:8090"], scenario)
}

// Sends text on the named connection, which stays open, and returns what arrives soon after.
fn send(pilot: Str, text: Str) -> Text { write_bytes(pilot, text, 200ms).bytes().utf8_lossy() }

fn say(pilot: Str, line: Str) -> Text { send(pilot, "{line}\n") }

fn receive(pilot: Str) -> Text { send(pilot, "") }

// Joins the pilots to a contest, and reads all that they're told about it.
fn gather(contest: Str, pilots: [Str]) {
  for pilot in pilots { _ = say(pilot, "join {contest} {pilot}") }
  for pilot in pilots { _ = receive(pilot) }
}

test "players hear who joins and leaves their own contest" with scenarios {
  with_server(() => {
    expect receive("ann") == "Borrowing the Wind. Say `join CONTEST NAME` to play, or `help`.\n"
    expect say("ann", "join dawn ann") == "ann joined. Pilots: ann.\n"
    gather("dawn", ["bob"])
    gather("dusk", ["cat"])
    expect receive("ann") == "bob joined. Pilots: ann, bob.\n"

    close("bob")
    expect receive("ann") == "bob left. Pilots: ann.\n"
    expect receive("cat") == ""
    expect write_bytes("ann", "quit\n", 1s).is_closed()
  })
}

test "a mistake is explained, and the player can try again" with scenarios {
  with_server(() => {
    gather("dawn", ["ann"])
    _ = receive("bob")
    expect say("bob", "fly") == "error: that isn't a command; try `help`\n"
    expect say("bob", "help").starts_with("Commands:\n")
    expect say("bob", "join dawn ANN") == "error: that name is taken in this contest\n"
    expect say("bob", "\r\njoin dawn bob\r") == "bob joined. Pilots: ann, bob.\n"
    expect say("bob", "join dusk bob") == "error: you're already in a contest\n"
  })
}

test "of nine players who join at once, eight get in" with scenarios {
  with_server(() => {
    replies = simulate(only: [], () => tasks.map_index(9, i => say("p{i}", "join dawn p{i}")))
    expect replies.count(reply => reply.contains(" joined. ")) == 8
    expect replies.count(reply => reply.ends_with("error: that contest already has 8 pilots\n"))
      == 1
  })
}

test "a line that's too long ends the connection, and frees the name" with scenarios {
  with_server(() => {
    gather("dawn", ["ann", "bob"])
    expect say("bob", "x".repeat(300)) == "That line is too long. Goodbye.\n"
    expect receive("ann") == "bob left. Pilots: ann.\n"
    expect say("other", "join dawn bob").ends_with("bob joined. Pilots: ann, bob.\n")
  })
}

test "only a player who hasn't joined is dropped for silence" with scenarios {
  with_server(() => {
    gather("dawn", ["ann"])
    _ = receive("bob")
    wait(11m)
    expect receive("bob") == "You were silent for too long. Goodbye.\n"
    expect say("ann", "help").starts_with("Commands:\n")
  })
}

test "a shutdown doesn't wait for an idle player" with scenarios {
  with_server(() => {
    gather("dawn", ["ann"])
    since = checkpoint()
    send_sigterm()
    expect since.exit_codes() == [0]
    expect checkpoint().at - since.at < 1000
  })
}
