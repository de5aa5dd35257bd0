// Handles one connection: it waits for a message, a reply on another connection or a deadline, and
// sends whatever follows from it.
import net
import sockets { Sockets }
import tasks
import server/auth_throttle
import server/config
import server/listener
import server/saved_state
import ./framing
import ./outbox { Outbox }
import ./products { Catalog }
import ./refusal { Refusal }
import ./rpc
import ./session { Session }
import ./signing_in { sign_in }
import ./state { database }
import ./waiting

pub const options: listener.Options = listener.Options {
  request_read_timeout: 30s,
  shutdown_timeout: 4s,
  files_per_connection: 0,
  memory_per_connection: 1 << 20,
}

pub fn handle_connection(
  edit connection: listener.Connection,
  catalog: Catalog,
  tokens: config.Tokens,
) {
  // **Signing in.** No batch is read or changed for a client until its token has been accepted.
  claim never uses saved_state.Store except [converse]
  claim before converse(_, _, _, _) { auth_throttle.verify_token_text returned :valid(_) }

  {
    client = sign_in(edit connection, tokens) else return
    var outbox = Outbox(connection.socket), session = Session(client)
    converse(edit connection, edit outbox, edit session, catalog) catch e {
      send_the_rest(edit connection, edit outbox, client)
      fail e
    }

    send_the_rest(edit connection, edit outbox, client)
  } catch Refusal(refused) {
    connection.send(rpc.fatal(refused))
  }
}

// A Refusal from here ends the connection. After a bad line, the client may be speaking another
// protocol. After a reply that wasn't saved, its calls mustn't go on to a verdict without it.
//
// It returns once nothing more can be sent, and it has carried out the lines that had arrived.
fn converse(
  edit connection: listener.Connection,
  edit outbox: Outbox,
  edit session: Session,
  catalog: Catalog,
) {
  // **Slow readers.** Nothing here waits for the client to read, since its replies would wait too.
  claim never uses network.io except [
    Net.peek,
    Net.wait_for_any,
    Net.write_some,
    Sockets.get_option,
    listener.Connection.fill_buffer,
    listener.Connection.read_line,
    listener.Connection.wait_for_more_input_or,
  ]

  while outbox.loss is none {
    advance_calls(edit connection, edit outbox, edit session)
    if wait_for_line(edit connection, edit outbox, session) {
      handle_line(edit connection, edit outbox, edit session, catalog)
    }
  }

  waiting.take_in(edit connection, edit outbox)
  while framing.has_line(connection) {
    handle_line(edit connection, edit outbox, edit session, catalog)
    advance_calls(edit connection, edit outbox, edit session)
  }
}

fn handle_line(
  edit connection: listener.Connection,
  edit outbox: Outbox,
  edit session: Session,
  catalog: Catalog,
) {
  match read_message(edit connection, session) {
    :request(request) => {
      response = session.handle_request(request, catalog) catch refused {
        rpc.failure(request.id, refused)
      }

      outbox.send(response else return)
    }
    :response(response) => outbox.send(session.handle_response(response))
    :notification => {}
  }
}

fn read_message(edit connection: listener.Connection, session: Session) -> rpc.Message {
  line = framing.read_line(edit connection) catch :too_long {
    session.log_unread_line("it's too long")
    fail listener.EndReason.too_long
  }

  rpc.parse(line) catch refused {
    session.log_bad_line(line, refused)
    fail refused
  }
}

// Sends all that's due. A pass first waits for the replies that have already arrived, and a call
// that comes to pass during that wait gets a round of its own.
fn advance_calls(edit connection: listener.Connection, edit outbox: Outbox, edit session: Session) {
  loop {
    advance_due_calls(edit outbox, edit session)
    passing = session.passing()
    if passing.is_empty() { return }

    save_waiting_replies(edit connection, edit outbox, edit session)
    for id in passing {
      // Only a withdrawal could have ended it meanwhile, and a batch with results has none.
      outbox.send(session.advance(id, database.state(), Clock.monotonic()))
    }
  }
}

fn advance_due_calls(edit outbox: Outbox, edit session: Session) {
  now = Clock.monotonic()
  due = session.due(database.state(), now)
  for id in due {
    outbox.send(session.advance(id, database.state(), now))
    _ = tasks.yield_now()  // Hundreds of large reports would hold up other connections' replies.
  }
}

// Saves the replies that have already arrived, up to the first line that isn't one. It takes input
// in only once, so a client that keeps sending can't keep it going.
fn save_waiting_replies(
  edit connection: listener.Connection,
  edit outbox: Outbox,
  edit session: Session,
) {
  save_buffered_replies(edit connection, edit outbox, edit session)
  if framing.has_line(connection) or outbox.loss is not none { return }

  waiting.take_in(edit connection, edit outbox)
  save_buffered_replies(edit connection, edit outbox, edit session)
}

fn save_buffered_replies(
  edit connection: listener.Connection,
  edit outbox: Outbox,
  edit session: Session,
) {
  while first_reply(connection.buffered()) is some(response) {
    _ = framing.read_line(edit connection)
    outbox.send(session.handle_response(response))
    advance_due_calls(edit outbox, edit session)
  }
}

// Any other line is left where it is, to be carried out or refused in its turn.
fn first_reply(input: [u8]) -> rpc.Response? {
  :whole(line) = framing.next_line(input) else return none
  :response(response) = (rpc.parse(line) catch _ { return none }) else return none
  response
}

// Returns true if a line can be read without holding up an open call or the outbox. With neither,
// the read does the waiting, under the listener's idle timeout.
//
// Otherwise it waits, and returns false even if a line came. The calls have to be advanced first,
// since one whose batch was withdrawn during the wait mustn't hold its number.
fn wait_for_line(
  edit connection: listener.Connection,
  edit outbox: Outbox,
  session: Session,
) -> Bool {
  if outbox.loss is not none { return false }
  connection.mark_idle()
  if framing.has_line(connection) { return true }

  now = Clock.monotonic()
  time_left = session.next_deadline().map(deadline => deadline - now)
  if time_left is none and outbox.is_empty() { return true }

  news = database.watch(state => not session.due(state, now).is_empty()) catch _ {
    fail listener.EndReason.aborted
  }

  waiting.wait_for_activity(edit connection, edit outbox, news, time_left else forever)
  false
}

// Ends the conversation. No more lines are carried out.
fn send_the_rest(edit connection: listener.Connection, edit outbox: Outbox, client: Str) {
  if outbox.loss is some(loss) {
    if loss is not :broken { Log.line("cut off {client}: {loss}") }
    fail listener.EndReason.aborted
  }

  waiting.drain(edit connection, edit outbox)
}

pub fn send_goodbye(socket: net.Conn, reason: listener.EndReason) {
  refused = match reason {
    :full => Refusal(:try_later, "the server is full")
    :draining => Refusal(:try_later, "the server is stopping")
    :too_long => Refusal(:invalid_request, "a line can have {framing.max_line_size} bytes")
    :idle | :stopped(_) | :closed | :aborted => return
  }

  _ = Net.write(socket, rpc.fatal(refused))
}
