// A row that can't be used is counted as skipped, and the others are kept (rules 3 and 4 in
// NOTES.md).
import server/scenarios { start }
import /share/hex { hex }
import ../helpers/by_hand {
  block, buffer_of, call_with, counting, quarter, row, rows_at, send_table, unspecified,
}
import ../helpers/desk { held_by }
import ../helpers/server { ann, with_server }

with scenarios

fn first_skipped() -> Text { ann().get("/meters/A").text_at("first_skipped") }

// A gap on 1 January 2027, as staff see it.
fn gap(from: Str, to: Str, before_reading: Int) -> Text {
  times = "\"from\":\"2027-01-01T{from}:00.000Z\",\"to\":\"2027-01-01T{to}:00.000Z\""
  "\{\"kind\":\"gap\",{times},\"before_reading\":{before_reading},\"state\":\"open\"}"
}

test "one bad row doesn't lose the rest of the month" {
  with_server(() => {
    expect send_table(rows_at(counting(1, 96)))
    expect send_table(rows_at(counting(1, 100) + [0] + counting(102, 2_976)))
    expect held_by("A") == "complete: 2975 readings, 297500 Wh, 1 skipped, open gap 01:00 to 01:15"
  })
}

test "staff see what was skipped in the table that was last saved, and a failed call leaves that" {
  with_server(() => {
    expect send_table(rows_at([1, 2, 0, 4, 5, 6]))
    expect held_by("A") == "complete: 5 readings, 500 Wh, 1 skipped, open gap 00:30 to 00:45"
    expect first_skipped() == "row 3 of the load profile has no usable time"
    expect ann().get("/meters/A/flags").json_at("flags") == "[{gap("00:30", "00:45", 3)}]"

    longer = rows_at([1, 2, 0, 4, 5, 6, 7, 8])
    expect send_table(longer)
    expect held_by("A") == "complete: 7 readings, 700 Wh, 1 skipped, open gap 00:30 to 00:45"

    whole = buffer_of(longer)
    expect not call_with([block(1, false, whole[..50]), block(3, true, whole[100..])], 0, 15m)
    expect held_by("A") == "failed: 7 readings, 700 Wh, 1 skipped, open gap 00:30 to 00:45"
    scenarios.power_loss()
    start([])
    expect held_by("A") == "failed: 7 readings, 700 Wh, 1 skipped, open gap 00:30 to 00:45"
    expect first_skipped() == "row 3 of the load profile has no usable time"

    expect send_table(rows_at(counting(4, 9)))
    expect held_by("A") == "complete: 8 readings, 800 Wh, 0 skipped, open gap 00:30 to 00:45"
  })
}

test "a meter's mark for a bad row isn't billed, at any scaler" {
  with_server(() => {
    (scaler, mark, total) = each(
      (i8(-1), "06 FFFFFFFF", "20"),
      (i8(-3), "06 FFFFFFFF", "0.200"),
      (i8(0), "12 FFFF", "200"),
    )

    expect send_table([row(quarter(1)), row(quarter(2), mark), row(quarter(3))], scaler)
    expect held_by("A") == "complete: 2 readings, {total} Wh, 1 skipped, open gap 00:15 to 00:30"
    expect ann().get("/meters/A/flags").json_at("flags") == "[{gap("00:15", "00:30", 2)}]"
    run = ann().get("/billing?from=2027-01-01T00:00:00Z&to=2027-01-01T00:45:00Z")
    expect run.text_at("meters.0.status") == "flagged"
    expect run.int_at("meters.0.missing_seconds") == 900
  })
}

test "a value that's only like that mark is billed" {
  with_server(() => {
    expect send_table([
      row(quarter(1), "12 FFFE"),
      row(quarter(2), "06 0000FFFF"),
      row(quarter(3), "11 FF"),
    ])

    expect held_by("A") == "complete: 3 readings, 131324 Wh, 0 skipped"
  })
}

test "a null follows from a skipped row's usable value, and not from its other" {
  with_server(() => {
    expect send_table([
      row(quarter(1), "11 64"),
      row("00", "06 FFFFFFFF"),
      row("00", "00"),
      row("00", "11 28"),
      row(unspecified, "11 32"),
      row("00", "11 3C"),
      row(quarter(7), "00"),
    ])

    expect held_by("A")
      == "complete: 3 readings, 200 Wh, 4 skipped, open gap 00:15 to 00:45, open gap 01:00 to 01:30"
    expect first_skipped() == "row 2 of the load profile has no usable energy"
    stored = ann().get("/meters/A/readings")
    for index, (end, energy) in [("00:15", 100), ("01:00", 40), ("01:45", 60)] {
      expect stored.text_at("readings.{index}.end") == "2027-01-01T{end}:00.000Z"
      expect stored.json_at("readings.{index}.energy_wh") == "{energy}.000"
    }

    expect ann().get("/meters/A/flags").json_at("flags")
      == "[{gap("00:15", "00:45", 2)},{gap("01:00", "01:30", 3)}]"
  })
}

test "a table of only bad rows fails, and an empty one doesn't" {
  with_server(() => {
    expect not send_table(rows_at([0, 0, 0]))
    expect held_by("A") == "failed: 0 readings, 0 Wh, 0 skipped"
    expect ann().get("/meters/A").text_at("fault") == "row 1 of the load profile has no usable time"

    expect send_table([])
    expect held_by("A") == "complete: 0 readings, 0 Wh, 0 skipped"
  })
}

test "a table that's cut short or malformed isn't taken for one with bad rows" {
  with_server(() => {
    rows = rows_at([1, 2, 0, 4, 5, 6])
    bytes: List<u8> = each(
      hex("01 06 {rows[..4].join(" ")}"),
      buffer_of(rows + ["02 01 {quarter(7)}"]),
      buffer_of(rows + [row("11 07")]),
      buffer_of(rows + [row(quarter(7), "17 3F800000")]),
      buffer_of(rows + [row(unspecified, "17 3F800000")]),
    )

    expect not call_with([block(1, false, bytes[..50]), block(2, true, bytes[50..])], 0, 15m)
    expect held_by("A") == "failed: 0 readings, 0 Wh, 0 skipped"
    expect ann().get("/meters/A").text_at("fault").contains("load profile is malformed")
  })
}
