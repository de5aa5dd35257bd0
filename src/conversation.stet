// The conversation with a signed-in client. It waits for a message, a reply on another connection
// or a deadline, and sends whatever follows from it.
part held_passes

import net
import sockets { Sockets }
import tasks
import server/listener
import ./framing
import ./logging
import ./names { BatchId }
import ./outbox { Outbox }
import ./products { Catalog }
import ./replies
import ./requests
import ./rpc
import ./session { Session }
import ./state { database }
import ./waiting

// The listener owns the connection, so the methods that read from it have it passed in.
pub type Conversation {
  session: Session,
  outbox: Outbox,
  held_passes: Set<BatchId> = Set(),  // Only held_passes.stet uses this.
}

pub fn Conversation.new(take client: Text, socket: net.ConnId) -> Conversation {
  Conversation { session: Session(client), outbox: Outbox(socket) }
}

// A Refusal from here ends the connection. After a bad line, the client may be speaking another
// protocol. After a reply that wasn't saved, its calls mustn't go on to a verdict without it.
//
// It returns once nothing more can be sent, and it has carried out the lines that had arrived.
pub fn Conversation.run(edit self, edit connection: listener.Connection, catalog: Catalog) {
  // **Slow readers.** Nothing here waits for the client to read, since its replies would wait too.
  claim never uses network.io except [
    Net.peek,
    Net.wait_for_any,
    Net.write_some,
    Sockets.get_option,
    listener.Connection.fill_buffer,
    listener.Connection.read_line,
    listener.Connection.wait_for_more_input_or,
  ]

  while @outbox.loss is none {
    @send_what_is_due(edit connection)
    if @wait_for_line(edit connection) { @handle_line(edit connection, catalog) }
  }

  waiting.take_in(edit connection, edit @outbox)
  while framing.has_line(connection) {
    @handle_line(edit connection, catalog)
    @send_what_is_due(edit connection)
  }
}

fn Conversation.handle_line(edit self, edit connection: listener.Connection, catalog: Catalog) {
  match @read_message(edit connection) {
    :request(request) => {
      response = requests.handle(edit @session, request, catalog) catch refused {
        rpc.failure(request.id, refused)
      }

      @outbox.send(response else return)
    }
    :response(response) => @outbox.send(replies.handle(@session.client, response))
    :notification => {}
  }
}

fn Conversation.read_message(self, edit connection: listener.Connection) -> rpc.Message {
  line = framing.read_line(edit connection) catch :too_long {
    logging.unread_line(@session.client, "it's too long")
    fail listener.EndReason.too_long
  }

  rpc.parse(line) catch refused {
    logging.bad_line(@session.client, line, refused)
    fail refused
  }
}

// Returns true if a line can be read without holding up an open call or the outbox. With neither,
// the read does the waiting, under the listener's idle timeout.
//
// Otherwise it waits, and returns false even if a line came. The calls have to be advanced first,
// since one whose batch was withdrawn during the wait mustn't hold its number.
fn Conversation.wait_for_line(edit self, edit connection: listener.Connection) -> Bool {
  if @outbox.loss is not none { return false }
  connection.mark_idle()
  if framing.has_line(connection) { return true }

  now = Clock.monotonic()
  time_left = @session.next_deadline().map(deadline => deadline - now)
  if time_left is none and @outbox.is_empty() { return true }

  news = database.watch(state => not @session.due(state, now).is_empty()) catch _ {
    fail listener.EndReason.aborted
  }

  waiting.wait_for_activity(edit connection, edit @outbox, news, time_left else forever)
  false
}

// Ends the conversation. No more lines are carried out.
pub fn Conversation.send_the_rest(edit self, edit connection: listener.Connection) {
  if @outbox.loss is some(loss) {
    if loss is not :broken { logging.cut_off(@session.client, loss) }
    fail listener.EndReason.aborted
  }

  waiting.drain(edit connection, edit @outbox)
}
