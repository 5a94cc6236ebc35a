// Starts the server. README.md says how to run it.
import cli
import net
import system
import server/auth
import server/config
import server/http
import server/saved_state
import ./staff
import ./state { database }

// Collects load profiles from the meters that dial in, and shows them to billing staff.
data Options is cli.Cli {
  staff: net.Address,  // where staff connect, by HTTP
  data: cli.File?,     // the folder that holds the readings (data by default)
}

// The exit code is 2 for a bad setting, 3 if the data is in use, 4 if it's damaged, and 1 for any
// other failure.
fn main() {
  system.private_file_modes()  // so that this machine's other users can't read what it saves
  options = cli.read<Options>("meter-reader")
  staff_tokens = config.tokens_from_env("STAFF_TOKENS")
  data: Path = options.data?.path() else "data"
  with saved_state.Store = database.open_in(data) {
    http.serve(
      options.staff.host,
      options.staff.port,
      http.Config { max_connections: 256 },
      request => auth.by_token(request.bearer(), staff_tokens),
      http.coded_errors,
      staff.add_routes,
      store: database.upkeep(),
    )
  }
}
