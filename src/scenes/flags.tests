// Every gap and overlap is flagged (rule 5 in NOTES.md).
import server/scenarios { power_loss, start }
import ../helpers/desk { billing_row_of, held_by, holdings, post_note }
import ../helpers/server { ann, bob, good_call, with_server }
import ../helpers/tables { at, bad, rows, rows_from, send_rows }
import ../meter/recording { Row }

with scenarios

test "a clock change is flagged once, and every reading is kept, wherever the calls fall" {
  with_server(() => {
    meter = "--set-clock 8={each(60, -60, -15, 1)} {each("", "--compress")}"
    _ = good_call("{meter} --readings {each(7, 8, 9)}")
    _ = good_call("{meter} --readings 12 --capacity 5")
    held = good_call("{meter} --readings 16")
    expect holdings() == held
    expect ann().get("/meters").int_at("meters.0.flags") == 1
  })
}

test "staff see where the clock was set, and what was used in a period" {
  with_server(() => {
    _ = good_call("--name A --readings 12 --set-clock 4=60 --set-clock 8=-30")
    flags = ann().get("/meters/A/flags")
    expect flags.int_at("flags.size") == 2
    expect flags.json_at("flags.0")
      == `{"kind":"gap","from":"2027-01-01T01:00:00.000Z","to":"2027-01-01T02:00:00.000Z","before_reading":5,"state":"open"}`
    expect flags.json_at("flags.1")
      == `{"kind":"overlap","from":"2027-01-01T02:30:00.000Z","to":"2027-01-01T03:00:00.000Z","before_reading":9,"state":"open"}`

    period = ann().get("/meters/A/readings?from=2027-01-01T02:30:00Z&to=2027-01-01T02:45:00Z")
    expect (period.int_at("count"), period.int_at("flags")) == (2, 1)
    expect (period.int_at("readings.0.number"), period.int_at("readings.1.number")) == (7, 9)
    expect period.text_at("readings.1.start") == "2027-01-01T02:30:00.000Z"
  })
}

test "readings that the meter dropped before it called leave a gap" {
  with_server(() => {
    _ = good_call("--name A --readings 4")
    _ = good_call("--name A --readings 12 --capacity 4")
    readings = ann().get("/meters/A/readings")
    expect (readings.int_at("count"), readings.int_at("flags")) == (8, 1)
  })
}

// ## Set-backs that the stored readings don't show

fn hidden_set_back() -> List<Row> {
  rows("00:15", "01:00") + rows("00:45", "01:00", bad) + rows("01:15", "02:00")
}

test "a set-back among skipped rows is flagged once, and its flag is like any other" {
  with_server(() => {
    send_rows("B", hidden_set_back())
    expect held_by("B") == "complete: 8 readings, 800 Wh, 2 skipped, open overlap 00:30 to 01:00"
    expect billing_row_of("B") == "flagged 8 800 0 1"
      and billing_row_of("B", "01:15") == "ready 3 300 0 0"

    flag = "B/flags/{ann().get("/meters/B/flags").int_at("flags.0.before_reading")}"
    accepted = post_note(ann(), "{flag}/accept")
    expect accepted.body == ann().get("/meters/B/flags").json_at("flags.0")
    expect post_note(bob(), "{flag}/accept").status() == 409
    expect billing_row_of("B") == "ready 8 800 0 0"
      and billing_row_of("B", "01:15") == "ready 3 300 0 0"

    send_rows("B", hidden_set_back())
    expect held_by("B")
      == "complete: 8 readings, 800 Wh, 2 skipped, accepted overlap 00:30 to 01:00"
    send_rows("B", rows("01:45", "02:15"))
    expect held_by("B")
      == "complete: 9 readings, 900 Wh, 0 skipped, accepted overlap 00:30 to 01:00"
    power_loss()
    start([])
    expect held_by("B")
      == "complete: 9 readings, 900 Wh, 0 skipped, accepted overlap 00:30 to 01:00"

    expect post_note(bob(), "{flag}/reopen").status() == 200
    expect billing_row_of("B") == "flagged 8 800 0 1"
  })
}

test "a set-back is flagged even if its table adds no reading" {
  with_server(() => {
    send_rows("C", rows("00:15", "02:00"))
    send_rows("C", rows("01:45", "02:00") + rows("00:45", "01:00"))
    expect held_by("C") == "complete: 8 readings, 800 Wh, 0 skipped, open overlap 00:30 to 02:00"
    expect billing_row_of("C") == "flagged 8 800 0 1"
    send_rows("C", rows("00:45", "02:30"))
    expect held_by("C") == "complete: 10 readings, 1000 Wh, 0 skipped, open overlap 00:30 to 02:00"
  })
}

test "a set-back among rows that are taken for repeats is flagged" {
  with_server(() => {
    send_rows("D", rows_from("00:15", [100, 200, 300, 400]))
    send_rows(
      "D",
      rows_from("01:15", [500]) + rows_from("00:45", [300, 400]) + rows_from("01:30", [600]),
    )
    expect held_by("D") == "complete: 6 readings, 2100 Wh, 0 skipped, open overlap 00:30 to 01:15"
  })
}

type Quarter = Int where 1 <= it <= 6

type Energy = Int where 0 <= it <= 2

fn listed_flags(name: Str) -> List<Text> {
  listed = ann().get("/meters/{name}/flags")
  List.filled_by(listed.int_at("flags.size"), i => listed.json_at("flags.{i}"))
}

test "whatever becomes of a table's rows, each time that it goes back over is flagged, once" (
  tables: List<List<(Quarter, Energy)>>,
) {
  with_server(() => {
    var known = List<Text>()
    for drawn in tables.first_items(4) {
      table = drawn.first_items(6).map(((quarter, energy)) => Row {
        end: at("00:00") + 15m * quarter,
        watt_hours: if energy == 0 { bad } else { u32(energy) },
      })

      if table.all(row => row.watt_hours == bad) { continue }
      send_rows("A", table)
      for later in 1..table.size {
        var start = table[later].end - 15m
        while start < table[later - 1].end {
          query = "from={start}&to={start + 15m}"
          expect ann().get("/meters/A/flags?{query}").contains(`"overlap"`)
          expect ann().get("/billing?{query}").int_at("meters.0.open_flags") > 0
          start += 15m
        }
      }

      // The earlier flags keep their numbers, and fetching the table again adds none.
      listed = listed_flags("A")
      expect known.all(flag => listed.has(flag))
      send_rows("A", table)
      expect listed_flags("A") == listed
      known = listed
    }
  })
}
