// Readings that are fetched again add nothing, and twins of them are kept (rules 2 and 3 in
// NOTES.md). merge.tests tries many more series of tables, without a server.
import server/scenarios { start }
import ../helpers/by_hand { counting, quarter, row, rows_at, send_table, unspecified }
import ../helpers/desk { billing_row_of, held_by, holdings }
import ../helpers/server { ann, good_call, with_server }
import ../helpers/tables { bad, rows_from, send_rows, usual_table }
import ../meter/recording { Row }

with scenarios

test "calling again adds only the new readings" {
  with_server(() => {
    first = good_call("--readings 50")
    for arguments in ["--readings 50", "--readings 50 --compress", "--readings 20"] {
      _ = good_call(arguments)
      expect holdings() == first
    }

    _ = good_call("--readings 70 --capacity 30")
    total = holdings()
    expect good_call("--readings 70") == total and holdings() == total
  })
}

// ## Stored rows that go bad

test "a row that's bad in one call and good in another doesn't get its neighbors billed twice" {
  with_server(() => {
    // The clock was set back before the third row, which is a twin of the first.
    (earlier, later) = each(([1, 2, 1], [1, 0, 1, 3]), ([1, 0, 1], [1, 2, 1, 3]))
    expect send_table(rows_at(earlier))
    scenarios.power_loss()
    start([])
    expect send_table(rows_at(later))
    expect ann().get("/meters/A").int_at("readings") == 4
  })
}

test "a stored row that goes bad doesn't lose a twin that the meter records later" {
  with_server(() => {
    send_rows("E", rows_from("00:15", [100, 200, 300, 400, 500, 600]))
    for _ in 0..2 {
      send_rows("E", rows_from("00:45", [300, bad, 500, 600]) + rows_from("00:30", [200, 50]))
      expect held_by("E") == "complete: 8 readings, 2350 Wh, 1 skipped, open overlap 00:15 to 01:30"
    }
  })
}

test "nor does it lose its own twin" {
  with_server(() => {
    send_rows("F", usual_table())
    for _ in 0..2 {
      send_rows("F", rows_from("00:15", [100, 200, 300, bad]) + rows_from("01:00", [400, 500]))
      expect held_by("F") == "complete: 6 readings, 1900 Wh, 1 skipped, open overlap 00:45 to 01:00"
      expect billing_row_of("F", "00:00", "01:15") == "flagged 6 1900 0 1"
    }
  })
}

test "a stored row whose time goes bad doesn't lose a later twin" {
  with_server(() => {
    recorded = counting(1, 6).map(count => row(quarter(count), "12 {(100 * count).hex(4)}"))
    expect send_table(recorded)
    gone_bad = row(unspecified, "12 0190")
    later = [recorded[2], gone_bad, recorded[4], recorded[5], recorded[1], row(quarter(3), "11 32")]
    for _ in 0..2 {
      expect send_table(later)
      expect held_by("A") == "complete: 8 readings, 2350 Wh, 1 skipped, open overlap 00:15 to 01:30"
    }
  })
}

// ## Tables that have nothing new

test "an older table that comes again with rows gone bad adds no energy" {
  with_server(() => {
    send_rows("A", rows_from("00:15", [100, bad]))
    send_rows("A", rows_from("00:15", [100, 200, 300, 4_000]))
    send_rows("A", rows_from("01:00", [4_000, 500]) + rows_from("00:45", [300]))
    expect held_by("A") == "complete: 5 readings, 5100 Wh, 0 skipped, open overlap 00:30 to 01:15"
    for _ in 0..2 {
      send_rows("A", rows_from("00:15", [bad, bad, 300, 4_000]))
      expect held_by("A") == "complete: 5 readings, 5100 Wh, 2 skipped, open overlap 00:30 to 01:15"
      expect ann().get("/meters/A").text_at("last_outcome") == "complete"
    }

    send_rows("A", rows_from("01:15", [500]) + rows_from("00:45", [300, 60, 70]))
    expect held_by("A").starts_with("complete: 7 readings, 5230 Wh, 0 skipped,")
  })
}

test "an older table that comes again after a restart, with times gone bad, adds no energy" {
  with_server(() => {
    energies = [100, 200, 300, 4_000, 500].map(watt_hours => "12 {watt_hours.hex(4)}")
    recorded = counting(1, 5).map(count => row(quarter(count), energies[count - 1]))
    expect send_table([recorded[0], row(quarter(2), "06 FFFFFFFF")])
    expect send_table(recorded[..4])
    expect send_table([recorded[3], recorded[4], recorded[2]])
    start([])
    expect send_table(energies[..2].map(energy => row(unspecified, energy)) + recorded[2..4])
    expect held_by("A") == "complete: 5 readings, 5100 Wh, 2 skipped, open overlap 00:30 to 01:15"
  })
}

fn twin_of_a_bad_row() -> List<Row> {
  rows_from("00:15", [100, 200, 300, bad]) + rows_from("01:00", [400])
}

test "a bad row's twin is a repeat, under a flag, until a table has something else new" {
  with_server(() => {
    overlap = "open overlap 00:45 to 01:00"
    send_rows("C", usual_table())
    send_rows("C", twin_of_a_bad_row())
    expect held_by("C") == "complete: 4 readings, 1000 Wh, 1 skipped, {overlap}"
    expect billing_row_of("C", "00:00", "01:00") == "flagged 4 1000 0 1"
    for _ in 0..2 {
      send_rows("C", twin_of_a_bad_row() + rows_from("01:15", [500]))
      expect held_by("C") == "complete: 6 readings, 1900 Wh, 1 skipped, {overlap}, {overlap}"
    }
  })
}

test "a row that a table has more often than the store is new, and stays stored once" {
  with_server(() => {
    first = usual_table()
    send_rows("D", first)
    send_rows("D", first + rows_from("01:00", [400]))
    expect held_by("D") == "complete: 5 readings, 1400 Wh, 0 skipped, open overlap 00:45 to 01:00"
    send_rows("D", twin_of_a_bad_row())
    expect held_by("D") == "complete: 5 readings, 1400 Wh, 1 skipped, open overlap 00:45 to 01:00"
  })
}

test "a table adds nothing again once a later one has added twins of its rows" {
  with_server(() => {
    send_rows("E", rows_from("00:15", [100, 200, 300, 400, 500, 600]))
    send_rows("E", rows_from("00:45", [300, bad, 500, 600]) + rows_from("00:30", [200, 50]))
    expect held_by("E") == "complete: 8 readings, 2350 Wh, 1 skipped, open overlap 00:15 to 01:30"
    send_rows("E", rows_from("00:15", [bad, 200, bad, 400, bad, 600]))
    expect held_by("E") == "complete: 8 readings, 2350 Wh, 3 skipped, open overlap 00:15 to 01:30"
  })
}

// ## Older tables with something new

// README.md gives this as a limit. A meter that really recorded a twin could send the same rows.
test "an older table in which a skipped row is usable now can count a reading twice, under a flag" {
  with_server(() => {
    flags = "open gap 01:00 to 01:15, open overlap 00:30 to 01:30"
    send_rows("E", rows_from("00:15", [100, 200, 300, 4_000, bad]))
    send_rows("E", rows_from("01:00", [4_000, bad, 600]) + rows_from("00:45", [300]))
    expect held_by("E") == "complete: 6 readings, 5500 Wh, 1 skipped, {flags}"
    send_rows("E", rows_from("00:15", [bad, bad, 300, 4_000, 500]))
    expect held_by("E") == "complete: 8 readings, 10000 Wh, 2 skipped, {flags}"
  })
}
