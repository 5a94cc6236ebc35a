// Starts the server. README.md says how to run it.
import cli
import net
import settings
import system
import tasks
import server/auth
import server/config
import server/http
import server/listener
import server/saved_state
import server/saved_state_disk
import server/store
import ./client { Login }
import ./collect
import ./staff
import ./state { database }

// Readings are only saved by handle_call, whose claims say which.
claim never uses state.State.record_transfer except [collect.handle_call]

// No route, even one that's added later, uses the store until it has checked its query's names.
claim before saved_state.Database<state.State>.read(_, _, _) inside http.run_route {
  staff.refuse_other_names returned _
}

claim before saved_state.Database<state.State>.write(_, _, _, _) inside http.run_route {
  staff.refuse_other_names returned _
}

// No route, even one that's added later, makes a page without checking its cursor.
claim never uses store.Iter.page except [staff.page_of]

// Collects load profiles from the meters that dial in, and shows them to billing staff.
data Options is cli.Cli {
  meters: net.Address,       // where meters dial in
  staff: net.Address,        // where staff connect, by HTTP
  data: cli.File?,           // the folder that holds the readings (data by default)
  client_address: u16 = 16,  // the DLMS client to act as
}

fn serve_meters(address: net.Address, login: Login) {
  has_listened = listener.serve(
    address.host,
    address.port,
    collect.options,
    port => Console.line("meters can dial {address.line_with_port(port)}"),
    connection => collect.handle_call(edit connection, login),
    collect.send_goodbye,
  )
  if not has_listened { tasks.quit(1) }
}

fn serve_staff(address: net.Address, tokens: config.Tokens) {
  http.serve(
    address.host,
    address.port,
    http.Config { max_connections: 256 },  // This leaves file descriptors for the meters.
    request => auth.by_token(request.bearer(), tokens),
    http.coded_errors,
    staff.add_routes,
    store: database.upkeep(),
  )
}

// The exit code is 2 for a bad setting, 3 if the data is in use, 4 if it's damaged, and 1 for any
// other failure.
fn main() {
  system.private_file_modes()  // so that this machine's other users can't read what it saves
  options = cli.read<Options>("meter-reader")
  staff_tokens = config.tokens_from_env("STAFF_TOKENS")
  login = Login { address: options.client_address, password: settings.secret("METER_PASSWORD") }
  data: Path = options.data?.path() else "data"
  with saved_state.Store = saved_state_disk.open_in(database, data) {
    tasks.all(
      () => serve_meters(options.meters, login),
      () => serve_staff(options.staff, staff_tokens),
    )
  }
}
