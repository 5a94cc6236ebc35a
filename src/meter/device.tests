import /share/hex { hex }

const get_buffer = "C0 01 C1 0007 0100630100FF 02 00"

// Its load profile takes 48 bytes, which is three blocks.
fn small_device() -> Device {
  rows = [
    Row { end: Moment.epoch(), watt_hours: 7 },
    Row { end: Moment.epoch() + 15m, watt_hours: 8 },
  ]
  Device { name: "A", rows, block_size: 16, compresses: false, lost_block: none, final_block: none }
}

// Opens an association, and returns the answer to the last of the requests.
fn last_answer(device: Device, requests: [Str]) -> Step {
  var association = Association()
  var step = association.answer(device, hex("60 00"))
  for request in requests { step = association.answer(device, hex(request)) }
  step
}

test "a profile is an array of rows, whose later times may be nulls" {
  device = Device { ..small_device(), block_size: 99, compresses: true }
  expect last_answer(device, [get_buffer]) == :reply(hex("""
    C4 01 C1 00 01 02
    02 03 09 0C 07B2 01 01 04 00 00 00 00 0000 00 11 00 06 00000007
    02 03 00 11 00 06 00000008
    """))
}

test "each block has to be confirmed by its number" {
  expect last_answer(small_device(), [get_buffer, "C0 02 C1 00000001"])
    is :reply([0xc4, 2, _, 0, 0, 0, 0, 2, ..])
  expect last_answer(small_device(), [get_buffer, "C0 02 C1 00000002"])
    == :reply(hex("C4 02 C1 01 00000001 01 13"))
}

test "a faulty meter skips a block, or hangs up" {
  requests = [get_buffer, "C0 02 C1 00000001"]
  expect last_answer(Device { ..small_device(), lost_block: 2 }, requests)
    is :reply([0xc4, 2, _, 1, 0, 0, 0, 3, ..])
  expect last_answer(Device { ..small_device(), final_block: 1 }, requests) == :hang_up
}

test "nothing can be read outside an association" {
  var association = Association()
  expect association.answer(small_device(), hex(get_buffer)) == :reply(hex("D8 01 02"))
}
