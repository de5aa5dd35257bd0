// TOKENS=name:token,… batch-release --listen HOST:PORT --products FILE [--data DIR]
//
// Recommends whether to pass, reject or hold each batch of a medicine. README.md has the protocol.
import cli
import io
import json
import net
import settings
import system
import tasks
import server/config
import server/listener
import server/saved_state
import ./products { Catalog }
import ./state { database }
import ./talk

data Options is cli.Cli {
  listen: net.Address,  // where clients connect
  products: cli.File,   // the team's specifications
  data: cli.File?,      // the folder that holds the batches (data by default)
}

// The exit code is 2 for a bad setting, 3 if the data is in use, 4 if it's damaged, and 1 for any
// other failure.
fn main() {
  system.private_file_modes()
  options = cli.read<Options>("batch-release")
  catalog = read_catalog(options.products.path())
  tokens = config.tokens_from_env("TOKENS")
  data: Path = options.data?.path() else "data"
  with saved_state.Store = database.open_in(data, saved_state.Options {}) {
    database.upkeep().run(() => serve(options.listen, catalog, tokens))
  }
}

// Not settings.json_file, which a setting can tell to skip an unknown field, such as a misspelled
// limit.
fn read_catalog(file: Path) -> Catalog {
  json.decode_strict<Catalog>(io.read(file)) catch e { fail settings.invalid("--products", "{e}") }
}

fn serve(address: net.Address, catalog: Catalog, tokens: config.Tokens) {
  has_listened = listener.serve(
    address.host,
    address.port,
    talk.options,
    port => Console.line("listening on {address.line_with_port(port)}"),
    connection => talk.handle_connection(edit connection, catalog, tokens),
    talk.send_goodbye,
  )
  if not has_listened { tasks.quit(1) }
}
