// What the tests in this folder share. They run the real main on a simulated network and clock, so
// a wait takes no time and a race can be repeated. Each connection is named after its pilot.
import server/scenarios { write_bytes }
import ../main

const address = "127.0.0.1:8090"

pub fn with_server(scenario: fn()) {
  scenarios.run(main.main, settings: ["--listen", address], scenario)
}

pub fn with_turn_time(turn_time: Str, scenario: fn()) {
  scenarios.run(main.main, settings: ["--listen", address, "--turn-time", turn_time], scenario)
}

// Sends text on the named connection, which stays open, and returns what arrives soon after.
pub fn send(pilot: Str, text: Str) -> Text { write_bytes(pilot, text, 200ms).bytes().utf8_lossy() }

pub fn say(pilot: Str, line: Str) -> Text { send(pilot, "{line}\n") }

pub fn receive(pilot: Str) -> Text { send(pilot, "") }

pub fn after(text: Str, marker: Str) -> Str { text.cut_text(marker).1 else panic("no `{marker}`") }

// Joins the pilots to a contest, and reads all that they're told about it.
pub fn gather(contest: Str, pilots: [Str]) {
  for pilot in pilots { _ = say(pilot, "join {contest} {pilot}") }
  for pilot in pilots { _ = receive(pilot) }
}

// Gathers the pilots and launches them, and reads all that they're told about it.
pub fn launch(contest: Str, pilots: [Str], seed: Int) {
  gather(contest, pilots)
  _ = say(pilots[0], "start {seed}")
  for pilot in pilots { _ = receive(pilot) }
}

// Seats robo beside ann, and returns what she's told at the launch.
pub fn launch_with_robo(seed: Int) -> Text {
  gather("dawn", ["ann"])
  _ = say("ann", "invite robo")
  say("ann", "start {seed}")
}

// On seed 2, these commands mark all three targets in ten turns.
pub const winning_route = "burn burn burn hold hold vent drop hold hold drop burn hold drop"

// On seed 8, these commands mark B and A, and a drop then marks C in turn 9.
pub const route_to_last_marker = "burn burn burn drop hold drop vent burn hold vent"

// Each of the pilots sends each command in turn. Returns all that the first of them is told.
pub fn follow(route: Str, pilots: [Str]) -> Text {
  var transcript = ""
  for command in route.words() {
    transcript.add(say(pilots[0], command))
    for pilot in pilots[1..] { _ = say(pilot, command) }
  }

  transcript + receive(pilots[0])
}

pub type BobsOrders = holds | copies_ann

// Ann sends each command in turn. Bob keeps up, by giving an order after each of hers, and never
// drops. Returns all that she's told.
pub fn follow_with_bob(route: Str, bob: BobsOrders) -> Text {
  var transcript = ""
  for command in route.words() {
    transcript.add(say("ann", command))
    if command != "drop" {
      _ = say("bob", if bob == :holds { "hold" } else { command })
    }
  }

  transcript + receive("ann")
}
