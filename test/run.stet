// Runs the built server on real sockets and a real disk. It starts in an empty folder, with the
// program's path in PROGRAM and a free port in PORT.
import exec
import io
import net
import settings
import /src/client

const setup_file = `
  {
    "top_speed_mm_per_s": 30000,
    "scanners": [
      {"id": 1, "distance_mm": 10000, "encoder": {"nm_per_count": 1000000, "counter_bits": 16}}
    ]
  }
  `

fn main() {
  program = Env.get("PROGRAM") else panic("PROGRAM isn't set")
  port = settings.port("PORT") else panic("PORT isn't set")
  io.save("line.json", setup_file)
  command = exec.any_program(program, ["--listen", "127.0.0.1:{port}", "--setup", "line.json"])
  :started(server) = exec.start(command, exec.Start { output: :pipe, error: :inherit })
    else panic("the server didn't start")
  if Exec.stream(server, :output)?.next() is none { panic("the server didn't start") }

  socket = net.connect("127.0.0.1", port)
  socket.add(client.reading(1, 1_000, 5))
  if (socket.next() else []).get(1) != 0x81 { panic("the reading wasn't saved") }

  if exec.stop(server, :term, 10s) is not :exited(0) { panic("the server didn't stop cleanly") }
}
