// Handles one call from a meter.
import error
import net
import tasks
import server/listener { Connection }
import server/rules
import server/saved_state
import ./client { Client, Login }
import ./fault { Fault }
import ./objects
import ./readings { MeterName, Profile }
import ./state { Call, database, Receipt, State }

const reply_timeout = 60s
const greeting_timeout = 5m
const transfer_timeout = 1h  // This allows for a year of readings over a slow mobile link.

pub const options: listener.Options = listener.Options {
  idle_timeout: reply_timeout,
  request_read_timeout: reply_timeout,
  shutdown_timeout: 4s,
  files_per_connection: 0,
  memory_per_connection: 1 << 20,  // A year of quarter hours takes about this much.
}

pub fn handle_call(edit connection: Connection, login: Login) {
  // **What's saved is a whole table that this call read,** under the name that the caller gave.
  claim before State.record_transfer(_, call, profile, _) {
    (any read_profile returned table { table == profile })
      and (any identify returned caller { caller.name == call.name })
      and any saved_state.Database<State>.change<Call> returned begun { begun == call }
  }

  // A call begins before its table is read, or the merge could take that for newer than it is.
  claim before saved_state.Database<State>.change<Call>(_, _) { read_profile never called }

  // The meter is only released once the store has said that its readings are on disk.
  claim before Client.release(_, _) { saved_state.Database<State>.change<Receipt>(_, _) returned _ }

  var caller = tasks.limit_waits(
    greeting_timeout,
    () => identify(edit connection, login),
  ) catch fault {
    return Log.line("an unknown caller was dropped: {fault}")
  }

  call = database.change(rules.no_caller(), (state, _) => state.begin_call(caller.name)) catch e {
    return Log.line("can't save the readings of {caller.name}: {e}")
  }

  {
    profile =
      tasks.limit_waits(transfer_timeout, () => read_profile(edit connection, edit caller.client))
    added = database.change(
      rules.no_caller(),
      (state, tx) => state.record_transfer(call, profile, tx.now),
    )
    sent = profile.rows.size - profile.count_skipped()
    Log.line("{caller.name} sent {sent} readings, of which {added.readings} were new")
    if added.flags > 0 {
      Log.line("{caller.name} has new gaps or overlaps: {added.flags}")
    }

    caller.client.release(edit connection)
  } catch e {
    match e {
      Fault(fault) => report(call, fault)
      error.Error(failure) => Log.line("can't save the readings of {caller.name}: {failure}")
    }
  }
}

type Caller { client: Client, name: MeterName }

fn identify(edit connection: Connection, login: Login) -> Caller {
  var client = client.associate(edit connection, login)
  name = objects.decode_name(client.get(edit connection, objects.device_name))
  Caller { client, name }
}

// This always asks for the whole table. Asking for the rows since the last call would go by their
// timestamps, and so would miss those that were recorded after the clock was set back.
fn read_profile(edit connection: Connection, edit client: Client) -> Profile {
  // The table is decoded from the whole value of the load profile's buffer.
  claim if succeeds {
    last objects.decode_buffer returned table and table == result
  }

  claim before objects.decode_buffer(bytes, _) {
    last Client.get(_, _, attribute) returned value
      and attribute == objects.buffer
      and value == bytes
  }

  columns = objects.decode_columns(client.get(edit connection, objects.capture_objects))
  scaler = objects.decode_scaler(client.get(edit connection, columns.scaler_unit))
  period = objects.decode_period(client.get(edit connection, objects.capture_period))
  buffer = client.get(edit connection, objects.buffer)
  objects.decode_buffer(buffer, objects.Layout { columns, scaler, period })
}

fn report(call: Call, fault: Fault) {
  Log.line("nothing was stored from {call.name}: {fault}")
  database.change(
    rules.no_caller(),
    (state, tx) => state.record_fault(call, fault, tx.now),
  ) catch e {
    Log.line("can't save the failure of {call.name}: {e}")
  }
}

// DLMS has no message for the end of a connection.
pub fn send_goodbye(_socket: net.Conn, _reason: listener.EndReason) {}
