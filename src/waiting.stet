// Waits on a signed-in client's socket, and moves bytes in and out. It knows nothing of messages.
import net
import sockets { Sockets }
import tasks
import server/listener
import server/saved_state
import ./outbox { Outbox, patience }

// The most input to take in at once. It's room for a reply of 256 bytes to each of 2,000 callbacks,
// in each of 256 calls.
const max_backlog_size = 128 << 20

// Returns when there's more input, room to send more, or news, or else after the timeout at most.
pub fn wait_for_activity(
  edit connection: listener.Connection,
  edit outbox: Outbox,
  news: saved_state.Watch,
  timeout: Duration,
) {
  if outbox.is_empty() {
    _ = connection.wait_for_more_input_or(news.key, timeout, () => news.is_due())
  } else if not news.is_due() {
    wait_for_room_or_input(edit connection, edit outbox, news.key, timeout)
  }
}

fn wait_for_room_or_input(
  edit connection: listener.Connection,
  edit outbox: Outbox,
  news: tasks.Notify,
  timeout: Duration,
) {
  // It tries again every 10 s, since a client that reads just a little doesn't end the wait.
  socket = connection.socket
  _ = tasks.limit_waits(min(timeout, 10s), () => {
    tasks.cancel_on_wake(news, () => Net.wait_for_any([socket], [socket]))
  })

  if tasks.is_canceled() { fail listener.EndReason.draining }

  if Net.peek(socket) is not :quiet {
    connection.fill_buffer()
    outbox.note_activity()
  }

  outbox.write()
  outbox.give_up_if_inactive()
}

// Buffers the input that has arrived, and doesn't wait for more. If some of it can't be read, no
// verdict may be sent without it, but the rest still has to be saved.
pub fn take_in(edit connection: listener.Connection, edit outbox: Outbox) {
  limit = connection.buffered_size() + most_arrived(connection.socket)
  connection.mark_idle()
  while connection.buffered_size() < limit and Net.peek(connection.socket) is not :quiet {
    connection.fill_buffer() catch reason {
      if reason is not :closed { outbox.give_up(:broken) }
      return
    }
  }
}

// The most input that the system can be holding. A client may refill that as fast as it's read, so
// reading until there's none could go on and on. The extra MiB is for the rest of a long write.
fn most_arrived(socket: net.Conn) -> Int {
  :ok(:number(size)) = Sockets.get_option(socket, :receive_buffer) else return max_backlog_size
  min(Int(size) + (1 << 20), max_backlog_size)
}

// Waits until the whole outbox has been sent. It reads as it writes, since the client may be
// waiting to write before it reads.
pub fn drain(edit connection: listener.Connection, edit outbox: Outbox) {
  connection.write_timeout = patience
  while outbox.take_chunk() is some(chunk) {
    connection.send_while_reading(chunk, max_backlog_size)
  }

  connection.mark_idle()
}
