// A player on a real socket, for the scripts in this folder.
import net
import server/listener

pub unique type Player { socket: net.Conn, connection: listener.Connection }

pub fn Player.new(port: net.Port) -> Player {
  socket = net.connect("127.0.0.1", port)
  connection = listener.wrap_outgoing(socket.id(), 60s)
  Player { socket, connection }
}

pub fn Player.say(edit self, line: Str) {
  @connection.send("{line}\n")
  @connection.flush()
}

pub fn Player.read_until(edit self, prefix: Str) { _ = @lines_until(prefix) }

// Returns the lines that come before the one with this prefix.
pub fn Player.lines_until(edit self, prefix: Str) -> List<Text> {
  var lines = List<Text>()
  loop {
    line = @connection.read_line(1_000).utf8_lossy()
    if line.starts_with(prefix) { return lines }
    if line.starts_with("error") or line.starts_with("Time's up") { panic("{line}") }
    lines.push(line)
  }
}
