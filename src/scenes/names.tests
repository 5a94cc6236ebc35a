// A meter is one meter, however its name is padded (rule 2 in NOTES.md).
import codec
import server/scenarios
import ../helpers/by_hand { accepted, answer, dial, expect_hang_up, from_meter, get_name }
import ../helpers/desk { billing_run, held_by, period_of }
import ../helpers/server { ann, with_server }
import ../helpers/tables { rows, send_rows, send_rows_after, usual_table }

with scenarios

fn listed_names() -> List<Text> { billing_run(period_of("00:00", "01:00")).map(row => row.0) }

test "a meter is the same one however it pads its name, and keeps the name that it first gave" {
  with_server(() => {
    for name in ["PAD", "PAD\u{0}", "BOX ", "BOX"] { send_rows(name, rows("00:15", "01:00")) }
    send_rows("PAD  ", rows("00:15", "01:15"))
    expect listed_names() == ["BOX~20", "PAD"]
    expect held_by("PAD") == "complete: 5 readings, 500 Wh, 0 skipped"
      and held_by("BOX~20") == "complete: 4 readings, 400 Wh, 0 skipped"

    for name in ["PAD 1", " PAD", "PAD~20"] { send_rows(name, rows("00:15", "01:00")) }
    expect listed_names() == ["BOX~20", "PAD", "PAD~201", "PAD~7e20", "~20PAD"]
  })
}

test "that holds if its first two calls overlap" {
  with_server(() => {
    send_rows_after("PAD ", rows("00:15", "01:15"), () => send_rows("PAD", rows("00:15", "01:00")))
    expect listed_names() == ["PAD"] and held_by("PAD") == "complete: 5 readings, 500 Wh, 0 skipped"
  })
}

test "staff's routes take only the spelling that a meter first gave" {
  with_server(() => {
    send_rows("BOX ", usual_table())
    expect held_by("BOX~20") == "complete: 4 readings, 1000 Wh, 0 skipped"
    for name in ["BOX", "BOX~00"] { expect ann().get("/meters/{name}").status() == 404 }
  })
}

test "padding counts toward a name's 16 bytes" {
  with_server(() => {
    name = "ABCDEFGHIJKLMNOP"
    send_rows(name, usual_table())
    before = ann().get("/meters").body
    expect held_by(name) == "complete: 4 readings, 1000 Wh, 0 skipped"

    // The caller is dropped before it's asked for its table.
    _ = dial()
    answer(accepted, get_name)
    expect_hang_up(from_meter("C4 01 C1 00 09 11 {codec.hex(name)} 20"), "logical device name")
    expect ann().get("/meters").body == before
  })
}
