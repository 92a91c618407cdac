// Handles one connection: it reads the player's lines, and sends what's in their outbox.
import net
import tasks
import server/listener
import ./command
import ./refusal { Refusal }
import ./state { Seat }

const max_line_size = 256

pub const options: listener.Options = listener.Options {
  idle_timeout: 10m,
  read_timeout: 10m,
  shutdown_timeout: 4s,
  files_per_connection: 0,
  memory_per_connection: 128 << 10,  // A slow reader has one outbox being sent, and one filling.
  limits: tasks.Limits { cpu: :per_slice(10s), memory: 4 << 20 },
}

const greeting = "Borrowing the Wind. Say `join CONTEST NAME` to play, or `help`.\n"

pub fn handle_connection(edit connection: listener.Connection) {
  connection.send(greeting)
  if wait_for_join(edit connection) is some(seat) { play(edit connection, seat) }
}

// Returns none if the player quits instead.
fn wait_for_join(edit connection: listener.Connection) -> Seat? {
  loop {
    connection.mark_idle()
    line = connection.read_line(max_line_size)
    if line.trim().is_empty() { continue }
    {
      match command.parse(line) {
        :join(contest, pilot) => return state.join(contest, pilot)
        :invite(_) | :dismiss(_) | :act(_) => fail Refusal.not_joined
        :help => connection.send(command.help)
        :quit => return none
      }
    } catch Refusal(refusal) {
      connection.send(refusal.line())
    }
  }
}

fn play(edit connection: listener.Connection, seat: Seat) {
  connection.idle_timeout = forever  // A player may wait long for rivals. TCP finds a dead one.
  loop {
    outbox = seat.take_outbox()
    connection.send(outbox.text)
    if outbox.is_last { return }

    connection.mark_idle()
    line =
      connection.read_line_or(max_line_size, seat.changes(), () => seat.has_output()) else continue
    if line.trim().is_empty() { continue }
    {
      match command.parse(line) {
        :join(_, _) => fail Refusal.already_joined
        :invite(name) => seat.invite(name)
        :dismiss(name) => seat.dismiss(name)
        :act(action) => seat.act(action)
        :help => seat.tell(command.help)
        :quit => return
      }
    } catch Refusal(refusal) {
      seat.tell(refusal.line())
    }
  }
}

// The listener calls this whenever a connection ends, unless handle_connection returned normally.
pub fn send_goodbye(socket: net.Conn, reason: listener.EndReason) {
  goodbye = match reason {
    :full => "The server is full. Goodbye.\n"
    :draining => "The server is shutting down. Goodbye.\n"
    :idle => "You were silent for too long. Goodbye.\n"
    :too_long => "That line is too long. Goodbye.\n"
    :stopped(_) | :closed | :aborted => return
  }

  _ = Net.write(socket, goodbye)
}
