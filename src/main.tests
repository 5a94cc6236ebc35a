// What staff see of the meters' calls.
import server/scenarios { anonymous, becomes_true }
import ./scenes { ann, call, with_server }

with scenarios

test "only staff can list the meters" {
  with_server(() => {
    expect ann().get("/meters").body == `{"meters":[]}`
    expect anonymous().get("/meters").status() == 401
    guesser = anonymous().with_header("authorization", "Bearer {"x".repeat(32)}")
    expect guesser.get("/meters").status() == 401
  })
}

// Returns what staff see of the first meter, in the words that the simulated meter prints.
fn stored() -> Text {
  listing = ann().get("/meters")
  (name, count) = (listing.text_at("meters.0.name"), listing.int_at("meters.0.readings"))
  "{name} holds {count} readings, of {listing.json_at("meters.0.energy_wh").trim_suffix(".000")} Wh in all\n"
}

// Makes a call that has to succeed, and returns what the meter says that it holds.
fn good_call(arguments: Str) -> Text {
  result = call(arguments)
  expect result.exit_code == 0
  result.stdout
}

test "a meter's readings are stored, whatever the size of its blocks" {
  with_server(() => {
    held =
      good_call("--readings 20 --block-size {each(16, 461, 462, 463)} {each("", "--compress")}")
    expect stored() == held
    expect ann().get("/meters").text_at("meters.0.last_outcome") == "complete"
  })
}

test "calling again adds only the new readings" {
  with_server(() => {
    first = good_call("--readings 50")
    for arguments in ["--readings 50", "--readings 50 --compress", "--readings 20"] {
      _ = good_call(arguments)
      expect stored() == first
    }

    _ = good_call("--readings 70 --capacity 30")
    total = stored()
    expect good_call("--readings 70") == total and stored() == total
  })
}

test "a transfer with any block missing stores nothing, and staff are told" {
  with_server(() => {
    before = good_call("--readings 2")

    // The table takes five blocks.
    block = each(1..=5)
    fault: Text = each("--lose-block {block}", "--hang-up-after {block - 1}")
    expect call("--readings 10 --block-size 50 {fault}").exit_code == 1
    expect becomes_true(5s, () => ann().get("/meters").text_at("meters.0.last_outcome") == "failed")
    expect stored() == before

    held = good_call("--readings 10 --block-size 50")
    expect stored() == held
    expect ann().get("/meters").text_at("meters.0.last_outcome") == "complete"
  })
}

test "losing a block that holds whole rows is noticed by its number" {
  with_server(() => {
    expect call("--readings 10 --block-size 23 --lose-block 4").exit_code == 1
    listing = ann().get("/meters")
    expect listing.text_at("meters.0.fault") == "block 5 arrived in place of block 4"
    expect listing.int_at("meters.0.readings") == 0 and not listing.contains("last_complete")
  })
}

test "a clock change is flagged once, and every reading is kept, wherever the calls fall" {
  with_server(() => {
    meter = "--set-clock 8={each(60, -60, -15, 1)} {each("", "--compress")}"
    _ = good_call("{meter} --readings {each(7, 8, 9)}")
    _ = good_call("{meter} --readings 12 --capacity 5")
    held = good_call("{meter} --readings 16")
    expect stored() == held
    expect ann().get("/meters").int_at("meters.0.flags") == 1
  })
}
