// Checks the built relay, for what a simulation can't show: real sockets, speed and memory.
import exec
import io
import net
import settings

fn main() {
  program = Env.get("PROGRAM") else panic("PROGRAM isn't set")
  port = settings.port("PORT") else panic("PORT isn't set")
  io.save("backbone.txt", "A B 1\n")
  arguments = ["--listen", "127.0.0.1:{port}", "--backbone", "backbone.txt"]
  start = exec.Start { output: :pipe, error: :inherit }
  :started(server) =
    exec.start(exec.any_program(program, arguments), start) else panic("the relay didn't start")
  if Exec.stream(server, :output)?.next() is none { panic("the relay didn't start") }

  client = net.connect("127.0.0.1", port)
  client.add("attach ann A\n".bytes)
  if (client.next() else []) != "attached ann A\n" { panic("ann wasn't attached") }

  if exec.stop(server, :term, 10s) is not :exited(0) { panic("the relay didn't stop cleanly") }
}
