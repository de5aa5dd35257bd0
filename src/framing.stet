// Where each of a client's lines ends, and how long it may be.
import server/listener

pub const max_line_size = 64 << 10  // without its LF or CR LF

pub type NextLine = whole([u8]) | too_long | unfinished

// What `read_line` would find at the start of this input. It would wait only for an unfinished
// line.
pub fn next_line(input: [u8]) -> NextLine {
  end = input.find('\n') else {
    // The 1 leaves room for a CR whose LF is still to come.
    return if input.size > max_line_size + 1 { :too_long } else { :unfinished }
  }

  line = input[..end]
  if (line.strip_suffix("\r") else line).size > max_line_size { :too_long } else { :whole(line) }
}

// A line that's too long counts, since the read refuses it at once.
pub fn has_line(connection: listener.Connection) -> Bool {
  next_line(connection.buffered()) is not :unfinished
}

pub fn read_line(edit connection: listener.Connection) -> List<u8> {
  connection.read_line(max_line_size)
}
