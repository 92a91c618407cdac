// Flies many full contests at once on the built server, over real sockets.
// Tests of behavior and races are in src/scenes/.
import net
import tasks
import ./built_server { Server }
import ./player { Player }

const contest_count = 100

fn gather(port: net.Port, contest: Int) -> List<Player> {
  var players = List<Player>()
  for pilot in 0..8 {
    var player = Player(port)
    player.say("join c{contest} p{pilot}")
    player.read_until("p{pilot} joined.")
    players.push(player)
  }

  players
}

// In the last turn, when the logs are as long as they get.
fn read_every_log(edit player: Player) {
  for pilot in 0..8 {
    player.say("log p{pilot}")
    player.read_until("Log of p{pilot}:")
    if player.lines_until(" 23 ").size != 23 { panic("a log has its headings, and every row") }
  }
}

// The pilots climb and sink out of step with one another, on eight burns each.
fn fly(edit players: List<Player>) {
  orders = ["burn", "hold", "vent"]
  players[0].say("start")
  for turn in 0..24 {
    for index in 0..players.size {
      players[index].read_until("== Turn {turn + 1} of 24 ==")
      if turn == 23 { read_every_log(edit players[index]) }
      players[index].say(if turn < index { "hold" } else { orders[(turn - index) % 3] })
    }
  }

  for edit player in players { player.read_until("== Landed ==") }
}

fn main() {
  server = Server.start()
  var contests = List<List<Player>>()
  for contest in 0..contest_count { contests.push(gather(server.port, contest)) }

  tasks.each(edit contests, (_, players) => fly(edit players))

  server.stop()
  contests[0][0].read_until("The server is shutting down.")
}
