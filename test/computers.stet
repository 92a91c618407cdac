// Measures the computer pilots' skill and speed on the built server, beside one person who only
// holds. README.md gives what this prints.
import net
import ./built_server { Server }
import ./player { Player }

const seed_count = 200

// What one computer pilot did in one flight.
data Run { track: List<Text> = [], score: Int = 0 }

// The words of a computer pilot's row in a turn's table, or in the result.
fn row_of(name: Str, lines: [Text]) -> List<Str> {
  index = lines.find_where(line => line.ends_with("  (computer)") and line.words().has(name))
  lines[index else panic("{name} has no row")].words().list()
}

fn fly(edit person: Player, names: [Text], seed: Int) -> List<Run> {
  var runs = names.map(_ => Run {})
  person.say("start {seed}")
  for _ in 0..24 {
    lines = person.lines_until("Your order?")
    for index, name in names { runs[index].track.push(row_of(name, lines)[2]) }
    person.say("hold")
  }

  lines = person.lines_until("Say `start`")
  for index, name in names {
    runs[index].score = row_of(name, lines)[7].to_int() else panic("a score is a number")
  }

  runs
}

// Flies every seed with this many computer pilots.
fn measure(port: net.Port, count: Size) {
  names = List.filled_by(count, index => "c{index + 1}")
  var person = Player(port)
  person.say("join with-{count} ann")
  for name in names { person.say("invite {name}") }

  start = Clock.monotonic()
  flights = List.filled_by(seed_count, index => fly(edit person, names, index + 1))
  turn_time = (Clock.monotonic() - start) / (seed_count * 24)

  averages = List.filled_by(count, index => flights.sum(runs => runs[index].score) / seed_count)
  var most_shared = 0
  for first in 0..count {
    for second in 0..first {
      shared = flights.count(runs => runs[first].track == runs[second].track)
      most_shared = max(most_shared, shared)
    }
  }

  Console.print("{count}: averages {averages}, {most_shared} shared tracks, {turn_time} a turn")
  if averages.any(average => average < 110) { panic("a computer pilot scores too little") }
  if most_shared > 20 { panic("two computer pilots stay together too often") }
  if turn_time >= 20ms { panic("a turn takes too long") }
}

fn main() {
  server = Server.start()
  for count in [1, 3, 7] { measure(server.port, count) }
  server.stop()
}
