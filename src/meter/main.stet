// A simulated meter, which dials the server once and answers its requests.
import cli
import net
import settings
import time
import server/listener
import /share/wrapper { Frame, management_device }
import ./device { Association, BlockSize, Device }
import ./recording { ClockChange }

type Name = Text where 1 <= it.size <= 16
type Count = Int where 0 <= it <= 10_000_000
type Minutes = Int where -100_000_000 <= it <= 100_000_000

// Plays an electricity meter with made-up readings, one for each quarter of an hour.
data Options {
  to: settings.Peer,  // the server to dial
  name: Name = "SIM-0001",  // its logical device name
  start: time.Date = time.Date { year: 2027, month: 1, day: 1 },  // the day that it began recording
  readings: Count = 96,  // how many readings it has recorded since then
  capacity: Count = 35_040,  // how many of the latest readings it holds
  set_clock: List<(Count, Minutes)>,  // move its clock after this many readings
  block_size: BlockSize = 512,  // the bytes in each block of a long reply
  compress: Bool,  // send nulls for the times that can be worked out
  lose_block: Count?,  // leave out this block of the load profile
  hang_up_after: Count?,  // hang up after this block of the load profile
}

Options is cli.Cli { set_clock as "--set-clock READINGS=MINUTES" }

// The exit code is 0 if the server released the association, 1 if it didn't, and 2 for a bad
// option.
fn main() -> u8 {
  options = cli.read<Options>("meter")
  changes = options.set_clock.map(((after, minutes)) => ClockChange { after, by: 1m * minutes })
  recorded = recording.record(options.name, options.start.start_of_day(), options.readings, changes)
  if recorded.any(row => not (time.min_millis <= row.end.ms() <= time.max_millis)) {
    return cli.report(cli.invalid("meter", "the clock would leave the years 0 to 9999"))
  }

  device = Device {
    name: options.name,
    rows: recorded.last_items(options.capacity),
    block_size: options.block_size,
    compresses: options.compress,
    lost_block: options.lose_block,
    final_block: options.hang_up_after,
  }

  total = device.rows.sum(row => Int(row.watt_hours))
  Console.print("{device.name} holds {device.rows.size} readings, of {total} Wh in all")
  call(options.to, device) catch e {
    Log.line("the call didn't finish: {e}")
    return 1
  }

  0
}

data HungUp {}

HungUp is Shown {
  fn text(self) -> LogLine { "the meter hung up, as it was told to" }
}

fn call(server: settings.Peer, device: Device) {
  socket = net.connect(server.host, server.port)
  var connection = listener.wrap_outgoing(socket.id(), 60s), association = Association()
  loop {
    request = wrapper.receive(edit connection)
    (apdu, is_released) = match take association.answer(device, request.apdu) {
      :reply(reply) => (reply, false)
      :released(reply) => (reply, true)
      :hang_up => fail HungUp {}
    }

    connection.send(Frame { source: management_device, destination: request.source, apdu }.bytes())
    if is_released { return connection.flush() }
  }
}
