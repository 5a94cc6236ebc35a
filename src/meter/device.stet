// A meter's side of DLMS/COSEM. It shares none of the server's messages or OBIS codes, so that a
// slip in one of them shows up as a disagreement.
import time
import /share/axdr { tagged }
import ./recording { Row }

pub type BlockSize = Int where 16 <= it <= 65_000

pub data Device {
  name: Text,
  rows: List<Row>,
  block_size: BlockSize,
  compresses: Bool,    // whether it sends nulls for the times that follow from the previous row
  lost_block: Size?,   // a block of the load profile that it leaves out
  final_block: Size?,  // the block of the load profile after which it hangs up
}

pub type Step = reply(List<u8>) | released(List<u8>) | hang_up

// `sent` counts the blocks of `long_reply` that have gone.
pub type Association {
  is_open: Bool = false,
  long_reply: List<u8> = [],
  sent: u32 = 0,
  is_profile: Bool = false,
}

const accepted: [u8] = [
  0x61, 0x29, 0xa1, 0x09, 0x06, 0x07, 0x60, 0x85, 0x74, 0x05, 0x08, 0x01, 0x01, 0xa2, 0x03, 0x02,
  0x01, 0x00, 0xa3, 0x05, 0xa1, 0x03, 0x02, 0x01, 0x00, 0xbe, 0x10, 0x04, 0x0e, 0x08, 0x00, 0x06,
  0x5f, 0x1f, 0x04, 0x00, 0x00, 0x10, 0x10, 0x04, 0x00, 0x00, 0x07,
]

const object_undefined = 4
const no_long_get_in_progress = 16
const block_number_invalid = 19

pub fn Association.new() -> Association { Association {} }

pub fn Association.answer(edit self, device: Device, request: [u8]) -> Step {
  match request {
    [0x60, ..] => {
      @is_open = true
      :reply(accepted)
    }
    [0x62, ..] => :released([0x63, 0x03, 0x80, 0x01, 0x00])
    [0xc0, 1, id, 0, class, a, b, c, d, e, 255, index, 0] if @is_open => {
      value = device.attribute(class, [a, b, c, d, e], index)
        else return :reply([0xc4, 1, id, 1, object_undefined])
      if value.size <= device.block_size { return :reply(concat([[0xc4, 1, id, 0], value])) }
      (@long_reply, @sent, @is_profile) = (value, 0, class == 7 and index == 2)
      @next_block(device, id)
    }
    [0xc0, 2, id, _, _, _, _] if @is_open => {
      if @is_all_sent(device) {
        return :reply(block_error(id, @sent, no_long_get_in_progress))
      }

      if request.be32(3) != @sent { return :reply(block_error(id, @sent, block_number_invalid)) }
      @next_block(device, id)
    }
    else => :reply([0xd8, 1, 2])  // An exception: the service isn't supported.
  }
}

fn Association.is_all_sent(self, device: Device) -> Bool {
  Int(@sent) * device.block_size >= @long_reply.size
}

fn Association.next_block(edit self, device: Device, id: u8) -> Step {
  if @is_profile and device.final_block == Int(@sent) { return :hang_up }
  if @is_profile and device.lost_block == Int(@sent) + 1 {
    @sent += 1
    if @is_all_sent(device) { return :hang_up }
  }

  piece = @long_reply[Int(@sent) * device.block_size..].first_items(device.block_size)
  @sent += 1
  is_last: u8 = if @is_all_sent(device) { 1 } else { 0 }
  :reply(concat([[0xc4, 2, id, is_last], @sent.be_bytes(), tagged(0, piece)]))
}

fn block_error(id: u8, number: u32, code: u8) -> List<u8> {
  concat([[0xc4, 2, id, 1], number.be_bytes(), [1, code]])
}

// ## Objects

fn Device.attribute(self, class: u8, name: [u8; 5], index: u8) -> List<u8>? {
  match (class, name, index) {
    (1, [0, 0, 42, 0, 0], 2) => tagged(9, @name)
    (3, [1, 0, 1, 29, 0], 3) => [2, 2, 15, 0, 22, 30]  // It counts whole watt-hours.
    (7, [1, 0, 99, 1, 0], 2) => @buffer()
    (7, [1, 0, 99, 1, 0], 3) => concat([
      [1, 3],
      capture_object(8, [0, 0, 1, 0, 0]),    // the clock
      capture_object(1, [0, 0, 96, 10, 1]),  // a status
      capture_object(3, [1, 0, 1, 29, 0]),   // the interval's energy
    ])
    (7, [1, 0, 99, 1, 0], 4) => concat([[6], u32(recording.period.seconds()).be_bytes()])
    else => none
  }
}

fn capture_object(class: u8, name: [u8; 5]) -> List<u8> {
  concat([[2, 4, 18, 0, class, 9, 6], name, [255, 15, 2, 18, 0, 0]])
}

fn Device.buffer(self) -> List<u8> {
  var out: List<u8> = [1]
  axdr.put_length(edit out, @rows.size)
  for index, row in @rows {
    out.extend([2, 3])
    follows = index > 0 and row.end == @rows[index - 1].end + recording.period
    if @compresses and follows { out.push(0) } else { out.append(tagged(9, date_time(row.end))) }
    out.extend([17, 0, 6])
    out.put_be32(row.watt_hours)
  }

  out
}

// The clock keeps UTC.
fn date_time(moment: Moment) -> List<u8> {
  (date, clock) = (time.date(moment), time.time_of_day(moment))
  fields = [date.month, date.day, date.weekday(), clock.hour, clock.minute, clock.second]
  concat([u16(date.year).be_bytes(), fields.map(field => u8(field)), [0, 0, 0, 0]])
}
