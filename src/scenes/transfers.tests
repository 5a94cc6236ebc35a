// A transfer is stored whole or not at all (rule 1 in NOTES.md).
import server/scenarios { becomes_true, checkpoint, power_loss, set_disk_fault, start }
import /share/hex { hex }
import ../helpers/by_hand {
  accepted, answer, begin_call, block, call_with, dial, expect_hang_up, from_meter, get_name,
  half_hour_reply, numbered, pieces,
}
import ../helpers/desk { holdings }
import ../helpers/server { ann, call, good_call, with_server }

with scenarios

test "a meter's readings are stored, whatever the size of its blocks" {
  with_server(() => {
    held =
      good_call("--readings 20 --block-size {each(16, 461, 462, 463)} {each("", "--compress")}")
    expect holdings() == held
    expect ann().get("/meters").text_at("meters.0.last_outcome") == "complete"
  })
}

test "a transfer with any block missing stores nothing, and staff are told" {
  with_server(() => {
    before = good_call("--readings 2")

    // The table takes five blocks.
    block = each(1..=5)
    fault: Text = each("--lose-block {block}", "--hang-up-after {block - 1}")
    expect call("--readings 10 --block-size 50 {fault}").exit_code == 1
    expect becomes_true(5s, () => ann().get("/meters").text_at("meters.0.last_outcome") == "failed")
    expect holdings() == before

    held = good_call("--readings 10 --block-size 50")
    expect holdings() == held
    expect ann().get("/meters").text_at("meters.0.last_outcome") == "complete"
  })
}

test "losing a block that holds whole rows is noticed by its number" {
  with_server(() => {
    expect call("--readings 10 --block-size 23 --lose-block 4").exit_code == 1
    listing = ann().get("/meters")
    expect listing.text_at("meters.0.fault") == "block 5 arrived in place of block 4"
    expect listing.int_at("meters.0.readings") == 0 and not listing.contains("last_complete")
  })
}

// ## Blocks that come wrongly

// Checks that the last call stored nothing, and that a good one then stores each row once.
fn expect_failure(fault: Str) {
  failed = ann().get("/meters/A")
  expect failed.text_at("fault") == fault and not failed.contains("last_complete")
  expect ann().get("/meters/A/readings").int_at("count") == 0

  expect call_with(numbered([1, 2, 3, 4]))
  readings = ann().get("/meters/A/readings")
  expect (readings.int_at("count"), readings.json_at("energy_wh")) == (4, "4.000")
}

test "a block that's repeated or out of order fails the call" {
  with_server(() => {
    // The server hangs up at the first wrong number, so each series ends there.
    expected = each(1..=4)
    received = each(0..=5)
    if received == expected { return }
    expect not call_with(numbered(List.filled_by(expected - 1, i => i + 1) + [received]))
    expect_failure("block {received} arrived in place of block {expected}")
  })
}

test "a repeated block can't stand in for a lost one, even if it's marked as the last" {
  with_server(() => {
    expect not call_with(numbered([1, 2, 3]) + [block(3, true, hex(pieces[2]))])
    expect_failure("block 3 arrived in place of block 4")
  })
}

test "a block that's marked as the last too early fails the call, at whichever byte it ends" {
  with_server(() => {
    whole = hex(pieces.join(" "))
    size = each(0..whole.size)
    blocks = [block(1, false, whole[..size / 2]), block(2, true, whole[size / 2..size])]
    expect not call_with(blocks)
    expect_failure("the meter's load profile is malformed, or in a form that isn't supported")
  })
}

test "a first block that's marked as the last too early fails the call" {
  with_server(() => {
    expect not call_with([block(1, true, hex(pieces[0]))])
    expect_failure("the meter's load profile is malformed, or in a form that isn't supported")
  })
}

test "a whole value can't take the place of the remaining blocks" {
  with_server(() => {
    _ = dial()
    answer(accepted, get_name)
    answer("C4 02 C1 00 00000001 00 03 09 04 41", "C0 02 C1 00000001")
    expect_hang_up(from_meter("C4 01 C1 00 09 01 41"), "series of blocks")
  })
}

test "a name that's cut short by an early last block isn't taken for another meter's" {
  with_server(() => {
    _ = dial()
    answer(accepted, get_name)
    expect_hang_up(from_meter("C4 02 C1 01 00000001 00 03 09 04 41"), "logical device name")
    expect ann().get("/meters").int_at("meters.size") == 0
  })
}

// ## Crashes and disk faults

// `replay` names the faults to try. If it's empty, the simulation chooses them.
fn expect_whole_or_nothing(replay: Str) {
  with_server(() => {
    before = good_call("--name A --readings 250")
    meter = "--name A --readings 260 --set-clock 255=-60 --block-size 3000"
    result = simulate(replay: replay, () => call(meter))

    // The simulation starts the server again after any fault but a power cut that follows a crash.
    if not scenarios.program_is_running() { start([]) }
    (summary, count) = (holdings(), ann().get("/meters/A/readings").int_at("count"))

    held = good_call(meter)
    was_saved = summary == held and count == 260
    was_dropped = summary == before and count == 250
    expect was_saved or (was_dropped and result.exit_code != 0)

    power_loss()
    start([])
    expect holdings() == held
    readings = ann().get("/meters/A/readings")
    expect (readings.int_at("count"), readings.int_at("flags")) == (260, 1)
  })
}

// This runs many times, each with a different crash, power loss, disk fault or network fault.
test "whatever fails, a transfer is stored whole or not at all, and a retry counts it once" {
  set_time_limit(120s)
  expect_whole_or_nothing(replay: "")
}

test "that holds if the power fails just after a crash" {
  expect_whole_or_nothing(
    replay: "crash(Disk.open, 1), process_crash(crash, 1), power_loss(end_of_command, 1)"
  )
}

test "a full disk doesn't pass for a complete transfer" {
  with_server(() => {
    before = good_call("--readings 4")
    since = checkpoint()
    set_disk_fault(:full)
    expect call("--readings 8").exit_code == 1
    expect since.was_logged("can't save the readings")
    expect holdings() == before

    set_disk_fault(:ok)
    held = good_call("--readings 8")
    expect holdings() == held
  })
}

test "a meter isn't released if the disk fills during its call" {
  with_server(() => {
    begin_call("meter")
    scenarios.set_disk_fault(:full)
    expect_hang_up(from_meter(half_hour_reply([1, 2])), "can't save the readings")
    expect ann().get("/meters").int_at("meters.size") == 0
  })
}
