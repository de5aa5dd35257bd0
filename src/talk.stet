// Handles one connection: it reads each message, and sends whatever follows from it.
import error
import json { Json }
import net
import server/listener
import server/rules
import ./names { BatchId, Name }
import ./refusal { Refusal }
import ./rpc
import ./state { database }

const max_line_size = 4_096

pub const options: listener.Options = listener.Options {
  request_read_timeout: 30s,
  shutdown_timeout: 4s,
  files_per_connection: 0,
}

data ReleaseParams is Json { batch: BatchId, product: Name }
data Report is Json { batch: BatchId, verdict: Text }

pub fn handle_connection(edit connection: listener.Connection) {
  loop {
    connection.mark_idle()
    line = connection.read_line(max_line_size)

    // The client may be speaking another protocol, so nothing after a bad line is run.
    message = rpc.parse(line) catch refused { return connection.send(rpc.fatal(refused)) }
    :request(request) = message else continue
    connection.send(run(request) catch refused { rpc.failure(request.id, refused) })
  }
}

fn run(request: rpc.Request) -> Text {
  if request.method != "release" { fail Refusal(:unknown_method, "there's no such method") }
  ReleaseParams { batch, product } = request.read_params<ReleaseParams>()
  database.change(
    rules.no_caller(),
    (state, _) => state.open(batch, product),
  ) catch error.Error(e) {
    Log.line("can't save a change: {e}")
    fail Refusal(:not_saved, "it may not have been saved, so send it again")
  }

  // Nothing has been measured, so the batch can only be held.
  rpc.success(request.id, Report { batch, verdict: "hold" })
}

pub fn send_goodbye(_socket: net.Conn, _reason: listener.EndReason) {}
