// Handles one connection: it waits for a message, a reply on another connection or a deadline, and
// sends whatever follows from it.
import net
import server/listener
import ./products { Catalog }
import ./refusal { Refusal }
import ./rpc
import ./session as sessions { Session }
import ./state { database }

const max_line_size = 64 << 10

pub const options: listener.Options = listener.Options {
  idle_timeout: 1h,
  request_read_timeout: 30s,
  shutdown_timeout: 4s,
  files_per_connection: 0,
  memory_per_connection: 1 << 20,
}

pub fn handle_connection(edit connection: listener.Connection, catalog: Catalog) {
  converse(edit connection, catalog) catch Refusal(refused) { connection.send(rpc.fatal(refused)) }
}

// A Refusal from here ends the connection. After a bad line, the client may be speaking another
// protocol. After a reply that wasn't saved, its calls mustn't go on to a verdict without it.
fn converse(edit connection: listener.Connection, catalog: Catalog) {
  var session = Session()
  loop {
    now = Clock.monotonic()
    due = session.due(database.state(), now)
    for id in due { connection.send(session.advance(id, now)) }

    connection.mark_idle()
    if not wait_for_input(edit connection, session) { continue }

    match rpc.parse(connection.read_line(max_line_size)) {
      :request(request) => {
        response = session.handle_request(request, catalog) catch refused {
          rpc.failure(request.id, refused)
        }

        connection.send(response else continue)
      }
      :response(response) => connection.send(sessions.handle_response(response))
      :notification => {}
    }
  }
}

// Returns false if an open call may have become due first. With none open, the read does the
// waiting, under the listener's idle timeout.
fn wait_for_input(edit connection: listener.Connection, session: Session) -> Bool {
  if connection.buffered_size() > 0 { return true }
  deadline = session.next_deadline() else return true

  now = Clock.monotonic()
  news = database.watch(state => not session.due(state, now).is_empty()) catch _ {
    fail listener.EndReason.aborted
  }

  connection.wait_for_input_or(news.key, deadline - now, () => news.is_due()) is :input
}

pub fn send_goodbye(_socket: net.Conn, _reason: listener.EndReason) {}
