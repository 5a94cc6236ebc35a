// A billing run's rows, with their statuses and whole kWh (rules 8, 9, 11 and 12 in NOTES.md).
import time
import server/scenarios { power_loss, start }
import ../helpers/desk { billing_row_of, billing_run, period_of, post_note, watt_hours_at }
import ../helpers/server { ann, bob, call, with_server }
import ../helpers/tables { at, rows, send_rows, with_a_gap }
import ../meter/recording { Row }

with scenarios

fn set_back_table() -> List<Row> { rows("00:15", "01:00") + rows("00:45", "02:00", 50) }

fn with_six_meters(scene: fn()) {
  with_a_gap(() => {
    send_rows("A", rows("00:15", "02:00"))
    send_rows("B", rows("00:15", "01:00"))
    send_rows("D", set_back_table())
    send_rows("E", rows("01:15", "02:00"))
    for name in ["A", "F"] { expect call("--name {name} --lose-block 2").exit_code == 1 }
    scene()
  })
}

test "a run has a row for every meter, or for those with one status" {
  with_six_meters(() => {
    expected: List<(Text, Text)> = [
      ("A", "ready 8 800 0 0"),
      ("B", "waiting 4 400 3600 0"),
      ("C", "flagged 6 600 1800 1"),
      ("D", "flagged 10 700 0 1"),
      ("E", "partial 4 400 3600 0"),
      ("F", "waiting 0 0 7200 0"),
    ]

    period = period_of("00:00", "02:00")
    expect billing_run(period) == expected and billing_run("{period}&cursor=") == expected
    for status in ["waiting", "flagged", "partial", "ready"] {
      expect billing_run("{period}&status={status}")
        == expected.filter(row => row.1.starts_with(status))
    }
  })
}

test "a row is of just its period, even if that cuts through a reading" {
  with_six_meters(() => {
    expect billing_row_of("C", "00:00", "00:30") == "ready 2 200 0 0"
    expect billing_row_of("C", "00:30", "02:00") == "flagged 4 400 1800 1"
    expect billing_row_of("C", "00:40", "01:05") == "flagged 0 0 1200 1"
    expect billing_row_of("A", "00:05", "00:20") == "ready 1 100 0 0"
    expect billing_row_of("E", "01:00", "02:00") == "ready 4 400 0 0"
  })
}

test "missing time adds up, even if two periods meet partway through a second" {
  with_a_gap(() => {
    middle = "2027-01-01T00:40:00.25Z"
    expect billing_run("from={at("00:00")}&to={middle}")[0].1 == "flagged 2 200 600.25 1"
    expect billing_run("from={middle}&to={at("02:00")}")[0].1 == "flagged 4 400 1199.75 1"
    expect billing_run("from=0001-01-01T00:00:00Z&to=9999-12-31T23:59:59.999999Z")[0].1
      == "waiting 6 600 315537892199.999999 1"
  })
}

test "a meter is ready while its flag is accepted, in every period that the flag touches" {
  with_a_gap(() => {
    expect post_note(ann(), "C/flags/3/accept").status() == 200
    expect billing_row_of("C") == "ready 6 600 1800 0"
    expect billing_row_of("C", "00:00", "00:45") == "ready 2 200 900 0"
    expect billing_row_of("C", "00:45", "02:00") == "ready 4 400 900 0"

    expect post_note(bob(), "C/flags/3/reopen").status() == 200
    expect billing_row_of("C") == "flagged 6 600 1800 1"
  })
}

test "a new flag is open, and an accepted one stays accepted through later calls" {
  with_six_meters(() => {
    expect post_note(ann(), "D/flags/5/accept").status() == 200
    expect billing_row_of("D") == "ready 10 700 0 0"
    send_rows("D", set_back_table())
    expect billing_row_of("D") == "ready 10 700 0 0"
    send_rows("D", set_back_table() + rows("01:45", "01:45", 70))
    expect billing_row_of("D") == "waiting 11 770 0 1"
    send_rows("D", set_back_table() + rows("01:45", "02:00", 70))
    expect billing_row_of("D") == "flagged 12 840 0 1"

    listed = ann().get("/meters/D/flags")
    expect listed.text_at("flags.0.state") == "accepted"
    expect listed.json_at("flags.1")
      == `{"kind":"overlap","from":"2027-01-01T01:30:00.000Z","to":"2027-01-01T02:00:00.000Z","before_reading":11,"state":"open"}`
  })
}

test "a wild timestamp doesn't make a meter ready, even once its flags are accepted" {
  with_six_meters(() => {
    wild = Row {
      end: time.parse("2030-01-01T00:15:00Z") else panic("it's a time"),
      watt_hours: 100,
    }

    table = rows("00:15", "00:15") + [wild] + rows("00:45", "00:45")
    send_rows("G", table)
    expect billing_row_of("G") == "waiting 2 200 5400 2"
    for number in [2, 3] {
      expect post_note(ann(), "G/flags/{number}/accept").status() == 200
    }

    expect billing_row_of("G") == "waiting 2 200 5400 0"
    send_rows("G", table + rows("01:00", "02:00"))
    expect billing_row_of("G") == "ready 7 700 900 0"
  })
}

// ## Whole kWh

// Returns the first row's status, watt-hours and kWh.
fn kwh_row(from: Str, to: Str, filter: Str = "") -> Text {
  page = ann().get("/billing?{period_of(from, to)}{filter}")
  watt_hours = watt_hours_at(page, "meters.0.energy_wh")
  "{page.text_at("meters.0.status")} {watt_hours} {page.json_at("meters.0.energy_kwh")}"
}

test "a row has its kWh as a JSON integer, which is 0 if the period has no readings" {
  with_server(() => {
    send_rows("A", rows("00:15", "02:00", 1_000))
    expect ann().get("/billing?{period_of("00:00", "02:00")}").body
      == `{"meters":[{"name":"A","status":"ready","readings":8,"energy_wh":8000.000,"energy_kwh":8,"missing_seconds":0,"open_flags":0}]}`
    expect kwh_row("02:00", "03:00") == "waiting 0 0"
  })
}

test "a meter whose only call lost a block has 0 kWh" {
  with_server(() => {
    expect call("--name D --lose-block 2").exit_code == 1
    expect kwh_row("00:00", "02:00") == "waiting 0 0"
  })
}

test "a row's kWh are those of just its period" {
  with_server(() => {
    send_rows(
      "B",
      rows("00:15", "00:15", 1_000)
        + rows("00:30", "00:30", 2_000)
        + rows("00:45", "00:45", 700)
        + rows("01:00", "01:00", 900),
    )
    expect kwh_row("00:00", "01:00") == "ready 4600 5"
    expect kwh_row("00:30", "01:00") == "ready 1600 2"
  })
}

test "kWh count both passes of an overlap, through a decision, a repeat and a restart" {
  with_server(() => {
    table = rows("00:15", "01:00", 400) + rows("00:45", "02:00", 200)
    send_rows("C", table)
    expect kwh_row("00:00", "02:00") == "flagged 2800 3"
    expect kwh_row("00:00", "02:00", "&status=flagged") == "flagged 2800 3"

    expect post_note(ann(), "C/flags/5/accept").status() == 200
    expect kwh_row("00:00", "02:00") == "ready 2800 3"
    send_rows("C", table)
    expect kwh_row("00:00", "02:00") == "ready 2800 3"
    power_loss()
    start([])
    expect kwh_row("00:00", "02:00") == "ready 2800 3"
  })
}

test "the kWh of periods that meet add up, whichever is asked for first" {
  with_server(() => {
    send_rows("A", rows("00:15", "00:30", 1_500))
    expect kwh_row("00:15", "00:30") == "ready 1500 1"
    expect kwh_row("00:00", "00:15") == "ready 1500 2"
    expect kwh_row("00:00", "00:30") == "ready 3000 3"

    send_rows("A", rows("00:15", "00:45", 1_500))
    expect kwh_row("00:15", "00:30") == "ready 1500 1"
  })
}
