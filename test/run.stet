// Runs the built relay on real sockets. It starts in an empty folder, with the program's path in
// PROGRAM and a free port in PORT.
import exec
import io
import net
import settings

fn main() {
  program = Env.get("PROGRAM") else panic("PROGRAM isn't set")
  port = settings.port("PORT") else panic("PORT isn't set")
  io.save("poem.txt", "Ana: We were born in the year of the flood\n")
  command = exec.any_program(program, ["--listen", "127.0.0.1:{port}", "--script", "poem.txt"])
  :started(server) = exec.start(command, exec.Start { output: :pipe, error: :inherit })
    else panic("the relay didn't start")
  if Exec.stream(server, :output)?.next() is none { panic("the relay didn't start") }

  client = net.connect("127.0.0.1", port)
  client.add("/join Ana\n".bytes)
  var received = List<u8>()
  while not received.contains("WELCOME Ana\n") {
    received.append(client.next() else panic("no welcome"))
  }

  if exec.stop(server, :term, 10s) is not :exited(0) { panic("the relay didn't stop cleanly") }
}
