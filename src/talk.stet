// Handles one connection: it waits for a message, a reply on another connection or a deadline, and
// sends whatever follows from it.
import json { Json }
import net
import server/auth_throttle
import server/config
import server/listener
import server/saved_state
import ./products { Catalog }
import ./refusal { Refusal }
import ./rpc
import ./session { Session }
import ./state { database }

const max_line_size = 64 << 10

// Room for a reply of 256 bytes to each of 2,000 callbacks, in each of 256 calls.
const max_backlog_size = 128 << 20

pub const options: listener.Options = listener.Options {
  request_read_timeout: 30s,
  shutdown_timeout: 4s,
  files_per_connection: 0,
  memory_per_connection: 1 << 20,
}

pub fn handle_connection(
  edit connection: listener.Connection,
  catalog: Catalog,
  tokens: config.Tokens,
) {
  // **Signing in.** No batch is read or changed for a client until its token has been accepted.
  claim never uses saved_state.Store except [converse]
  claim before converse(_, _, _) { auth_throttle.verify_token_text returned :valid(_) }

  {
    client = sign_in(edit connection, tokens) else return
    converse(edit connection, Session(client), catalog)
  } catch Refusal(refused) {
    connection.send(rpc.fatal(refused))
  }
}

data SignInParams is Json { token: Text }
data SignedIn is Json { name: Text }

// Returns the name of the token's owner, or none once the client has been told why not.
fn sign_in(edit connection: listener.Connection, tokens: config.Tokens) -> Text? {
  connection.mark_idle()
  :request(request) = rpc.parse(connection.read_line(max_line_size))
    else fail Refusal(:not_signed_in, "sign in first")

  name = token_owner(connection, request, tokens) catch refused {
    connection.send(rpc.failure(request.id, refused))
    return none
  }

  connection.idle_timeout = 1h
  send(edit connection, rpc.success(request.id, SignedIn { name }))
  name
}

fn token_owner(
  connection: listener.Connection,
  request: rpc.Request,
  tokens: config.Tokens,
) -> Text {
  if request.method != "sign_in" { fail Refusal(:not_signed_in, "sign in first") }

  SignInParams { token } = request.read_params<SignInParams>()
  match auth_throttle.verify_token_text(connection.socket, token, tokens) {
    :valid(name) => name
    :invalid => fail Refusal(:not_signed_in, "that token isn't valid")
    :try_later => fail Refusal(:try_later, "there have been too many wrong tokens")
  }
}

// A Refusal from here ends the connection. After a bad line, the client may be speaking another
// protocol. After a reply that wasn't saved, its calls mustn't go on to a verdict without it.
fn converse(edit connection: listener.Connection, take session: Session, catalog: Catalog) {
  // **Slow readers.** Nothing here waits for the client to read, since its replies would wait too.
  claim never uses network.io except [
    Net.write_some,
    listener.Connection.read_line,
    listener.Connection.wait_for_more_input_or,
  ]

  loop {
    advance_calls(edit connection, edit session)
    connection.mark_idle()
    if not wait_for_line(edit connection, session) { continue }

    match rpc.parse(connection.read_line(max_line_size)) {
      :request(request) => {
        // A batch may have been withdrawn during that wait, and its call mustn't hold its number.
        if request.method == "release" { advance_calls(edit connection, edit session) }

        response = session.handle_request(request, catalog) catch refused {
          rpc.failure(request.id, refused)
        }

        send(edit connection, response else continue)
      }
      :response(response) => send(edit connection, session.handle_response(response))
      :notification => {}
    }
  }
}

fn advance_calls(edit connection: listener.Connection, edit session: Session) {
  now = Clock.monotonic()
  due = session.due(database.state(), now)
  for id in due {
    lines = session.advance(id, database.state(), now)
    send(edit connection, lines)
  }
}

// Returns true if reading a line won't hold up an open call, and false if one may have become due.
// With none open, the read does the waiting, under the listener's idle timeout.
fn wait_for_line(edit connection: listener.Connection, session: Session) -> Bool {
  if has_line(connection.buffered()) { return true }
  deadline = session.next_deadline() else return true

  now = Clock.monotonic()
  news = database.watch(state => not session.due(state, now).is_empty()) catch _ {
    fail listener.EndReason.aborted
  }

  _ = connection.wait_for_more_input_or(news.key, deadline - now, () => news.is_due())
  has_line(connection.buffered())
}

// A line that's too long counts, since the read refuses it at once. The 1 leaves room for a CR.
fn has_line(input: [u8]) -> Bool { input.has('\n') or input.size > max_line_size + 1 }

// A client may answer a callback before it reads the next, so the server has to read as it writes.
// It's only for a client that has signed in, since the backlog takes memory.
fn send(edit connection: listener.Connection, lines: Str) {
  connection.send_while_reading(lines, max_backlog_size)
}

pub fn send_goodbye(socket: net.Conn, reason: listener.EndReason) {
  refused = match reason {
    :full => Refusal(:try_later, "the server is full")
    :draining => Refusal(:try_later, "the server is stopping")
    :too_long => Refusal(:invalid_request, "a line can have {max_line_size} bytes")
    :idle | :stopped(_) | :closed | :aborted => return
  }

  _ = Net.write(socket, rpc.fatal(refused))
}
