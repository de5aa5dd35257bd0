// A client for the scenes in which it matters when a line is read.
import net
import streams
import tasks
import server/scenarios
import ./helpers { sign_in, summary, token }

// A client that reads only when it's told to, where `send` reads all that there is.
pub unique type SlowLab { socket: net.Conn, lines: streams.LineReader }

pub fn SlowLab.new() -> SlowLab {
  socket = net.connect("127.0.0.1", scenarios.port)
  var lab = SlowLab { socket, lines: streams.LineReader.new(1 << 20) }
  lab.write(sign_in(token))
  expect lab.hear() == "signed in as lab"
  lab
}

pub fn SlowLab.write(self, lines: Str) { @socket.add(lines) }

pub fn SlowLab.stop_sending(self) { Net.shutdown(@socket) }

// Reads one line, and returns its summary.
pub fn SlowLab.hear(edit self) -> Text {
  has_line = tasks.limit_waits(5s, () => @socket.next_line(edit @lines)) catch e {
    return if e.cause is :timed_out { "nothing" } else { "reset" }
  }

  if has_line { summary(@lines.line().utf8_lossy()) } else { "closed" }
}

// Reads all that there is. The last item says how the input ended.
pub fn SlowLab.hear_all(edit self) -> List<Text> {
  var heard = List<Text>()
  loop {
    line = @hear()
    heard.push(line)
    if line == "nothing" or line == "reset" or line == "closed" { return heard }
  }
}

pub fn SlowLab.hear_all_but_callbacks(edit self) -> List<Text> {
  @hear_all().filter(line => not line.starts_with("measure "))
}
