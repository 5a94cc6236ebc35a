// Handles one call from a meter.
import net
import tasks
import server/listener { Connection }
import server/rules
import ./client { Login }
import ./objects
import ./state { database }

const reply_timeout = 60s
const call_timeout = 1h  // This allows for a year of readings over a slow mobile link.

pub const options: listener.Options = listener.Options {
  idle_timeout: reply_timeout,
  request_read_timeout: reply_timeout,
  shutdown_timeout: 4s,
  files_per_connection: 0,
  memory_per_connection: 256 << 10,
}

pub fn handle_call(edit connection: Connection, login: Login) {
  tasks.limit_waits(call_timeout, () => {
    var client = client.associate(edit connection, login)
    name = objects.decode_name(client.get(edit connection, objects.device_name))
    database.change(rules.no_caller(), (state, tx) => state.record_call(name, tx.now))
    client.release(edit connection)
  }) catch e {
    Log.line("a call failed: {e}")
  }
}

// DLMS has no message for the end of a connection.
pub fn send_goodbye(_socket: net.Conn, _reason: listener.EndReason) {}
