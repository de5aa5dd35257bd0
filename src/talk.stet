// A connection from start to end: signing in, the conversation, and the server's last words.
import net
import server/auth_throttle
import server/config
import server/listener
import server/saved_state
import ./conversation { Conversation }
import ./framing
import ./products { Catalog }
import ./refusal { Refusal }
import ./rpc
import ./signing_in { sign_in }

pub const options: listener.Options = listener.Options {
  request_read_timeout: 30s,
  shutdown_timeout: 4s,
  files_per_connection: 0,
  memory_per_connection: 1 << 20,
}

pub fn handle_connection(
  edit connection: listener.Connection,
  catalog: Catalog,
  tokens: config.Tokens,
) {
  // **Signing in.** No batch is read or changed for a client until its token has been accepted.
  claim never uses saved_state.Store except [Conversation.run]
  claim before Conversation.run(_, _, _) { auth_throttle.verify_token_text returned :valid(_) }

  {
    client = sign_in(edit connection, tokens) else return
    var conversation = Conversation(client, connection.socket)
    conversation.run(edit connection, catalog) catch e {
      conversation.send_the_rest(edit connection)
      fail e
    }

    conversation.send_the_rest(edit connection)
  } catch Refusal(refused) {
    connection.send(rpc.fatal(refused))
  }
}

pub fn send_goodbye(socket: net.Conn, reason: listener.EndReason) {
  refused = match reason {
    :full => Refusal(:try_later, "the server is full")
    :draining => Refusal(:try_later, "the server is stopping")
    :too_long => Refusal(:invalid_request, "a line can have {framing.max_line_size} bytes")
    :idle | :stopped(_) | :closed | :aborted => return
  }

  _ = Net.write(socket, rpc.fatal(refused))
}
