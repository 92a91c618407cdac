// Flies many full contests at once on the built server, over real sockets.
// Tests of behavior and races are in src/main.tests.
import exec
import net
import settings
import tasks
import ./player { Player }

const contest_count = 100

fn gather(port: net.Port, contest: Int) -> List<Player> {
  var players = List<Player>()
  for pilot in 0..8 {
    var player = Player(port)
    player.say("join c{contest} p{pilot}")
    player.read_until("p{pilot} joined.")
    players.push(player)
  }

  players
}

// In the last turn, when the logs are as long as they get.
fn read_every_log(edit player: Player) {
  for pilot in 0..8 {
    player.say("log p{pilot}")
    player.read_until("Log of p{pilot}:")
    if player.lines_until(" 23 ").size != 23 { panic("a log has its headings, and every row") }
  }
}

// The pilots climb and sink out of step with one another, on eight burns each.
fn fly(edit players: List<Player>) {
  orders = ["burn", "hold", "vent"]
  players[0].say("start")
  for turn in 0..24 {
    for index in 0..players.size {
      players[index].read_until("== Turn {turn + 1} of 24 ==")
      if turn == 23 { read_every_log(edit players[index]) }
      players[index].say(if turn < index { "hold" } else { orders[(turn - index) % 3] })
    }
  }

  for edit player in players { player.read_until("== Landed ==") }
}

fn main() {
  program = Env.get("PROGRAM") else panic("PROGRAM isn't set")
  port = settings.port("PORT") else panic("PORT isn't set")
  command = exec.any_program(program, ["--listen", "127.0.0.1:{port}"])
  :started(server) = exec.start(command, exec.Start { output: :pipe, error: :inherit })
    else panic("the server didn't start")
  if Exec.stream(server, :output)?.next() is none { panic("the server didn't start") }

  var contests = List<List<Player>>()
  for contest in 0..contest_count { contests.push(gather(port, contest)) }

  tasks.each(edit contests, (_, players) => fly(edit players))

  if exec.stop(server, :term, 10s) is not :exited(0) { panic("the server didn't stop cleanly") }
  contests[0][0].read_until("The server is shutting down.")
}
