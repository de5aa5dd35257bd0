// A connection's first message, which has to say whose it is.
import json { Json }
import server/auth_throttle
import server/config
import server/listener
import ./framing
import ./refusal { Refusal }
import ./rpc

data SignInParams is Json { token: Text }
data SignedIn is Json { name: Text }

// Returns the name of the token's owner, or none once the client has been told why not.
pub fn sign_in(edit connection: listener.Connection, tokens: config.Tokens) -> Text? {
  connection.mark_idle()
  :request(request) =
    rpc.parse(framing.read_line(edit connection)) else fail Refusal(:not_signed_in, "sign in first")

  name = token_owner(connection, request, tokens) catch refused {
    connection.send(rpc.failure(request.id, refused))
    return none
  }

  connection.idle_timeout = 1h
  connection.send(rpc.success(request.id, SignedIn { name }))
  connection.flush()
  name
}

fn token_owner(
  connection: listener.Connection,
  request: rpc.Request,
  tokens: config.Tokens,
) -> Text {
  if request.method != "sign_in" { fail Refusal(:not_signed_in, "sign in first") }

  SignInParams { token } = request.read_params<SignInParams>()
  match auth_throttle.verify_token_text(connection.socket, token, tokens) {
    :valid(name) => name
    :invalid => fail Refusal(:not_signed_in, "that token isn't valid")
    :try_later => fail Refusal(:try_later, "there have been too many wrong tokens")
  }
}
