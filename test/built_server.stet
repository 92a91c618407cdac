// Starts and stops the built server, for the scripts in this folder.
import exec
import net
import settings

pub unique type Server { pub readonly port: net.Port, process: exec.Child }

// Returns once the server is listening.
pub fn Server.start() -> Server {
  program = Env.get("PROGRAM") else panic("PROGRAM isn't set")
  port = settings.port("PORT") else panic("PORT isn't set")
  command = exec.any_program(program, ["--listen", "127.0.0.1:{port}"])
  :started(process) = exec.start(command, exec.Start { output: :pipe, error: :inherit })
    else panic("the server didn't start")
  if Exec.stream(process, :output)?.next() is none { panic("the server didn't start") }
  Server { port, process }
}

pub fn Server.stop(self) {
  if exec.stop(@process, :term, 10s) is not :exited(0) { panic("the server didn't stop cleanly") }
}
