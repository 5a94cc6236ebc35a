// Staff accept and reopen flags, and make billing runs.
import tasks
import time
import server/scenarios { anonymous, power_loss, set_disk_fault, start }
import ./meter/recording { Row }
import ./helpers/desk { billing_row_of, billing_run, held_by, period_of, post_note, watt_hours_at }
import ./helpers/server { ann, bob, call, with_server }
import ./helpers/tables { at, bad, rows, rows_from, send_rows, send_rows_after, with_a_gap }

with scenarios

fn listed_flag() -> Text { ann().get("/meters/C/flags").json_at("flags.0") }

// What C holds while its one flag is in this state.
fn with_its_gap(state: Str) -> Text {
  "complete: 6 readings, 600 Wh, 0 skipped, {state} gap 00:30 to 01:00"
}

fn decided(flag: scenarios.Reply) -> Text {
  "{flag.text_at("state")} by {flag.text_at("decision.by")}: {flag.text_at("decision.note")}"
}

test "a flag is accepted and reopened, and shows the latest decision" {
  with_a_gap(() => {
    gap = `{"kind":"gap","from":"2027-01-01T00:30:00.000Z","to":"2027-01-01T01:00:00.000Z","before_reading":3,`
    expect listed_flag() == gap + `"state":"open"}` and held_by("C") == with_its_gap("open")
    readings = ann().get("/meters/C/readings").body

    scenarios.wait(2h)
    accepted = post_note(ann(), "C/flags/3/accept", "Power cut")
    expect accepted.status() == 200 and accepted.body.starts_with(gap)
    expect decided(accepted) == "accepted by ann: Power cut"
    expect accepted.text_at("decision.at").starts_with("2027-03-01T11:00:")
    expect post_note(bob(), "C/flags/3/accept").status() == 409

    power_loss()
    start([])
    expect listed_flag() == accepted.body and held_by("C") == with_its_gap("accepted")
    expect ann().get("/meters/C/readings").body == readings

    reopened = post_note(bob(), "C/flags/3/reopen", "Wrong meter")
    expect reopened.status() == 200 and decided(reopened) == "open by bob: Wrong meter"
    expect post_note(bob(), "C/flags/3/reopen").status() == 409
    expect listed_flag() == reopened.body and held_by("C") == with_its_gap("open")
  })
}

test "a refusal changes nothing, and a stranger gets 401 first" {
  with_a_gap(() => {
    (action, opposite) = each(("accept", "reopen"), ("reopen", "accept"))
    if action == "reopen" { expect post_note(bob(), "C/flags/3/accept").status() == 200 }
    before = (listed_flag(), held_by("C"))

    bad_notes = ["", "   ", "\t\n", "\u{a0}\u{3000}", "x".repeat(201), "é".repeat(201)]
    no_notes: List<Text> = ["", "note=x", "[]", `{}`, `{"note":null}`, `{"note":1}`, `{"Note":"x"}`]
    for body in no_notes + bad_notes.map(note => json.object().put("note", note).finish()) {
      refusal = ann().post("/meters/C/flags/3/{action}", body)
      expect refusal.status() == 400 and refusal.text_at("field") == "note"
      expect refusal.text_at("error") == "bad_request"
      expect anonymous().post("/meters/C/flags/3/{action}", body).status() == 401
    }

    for flag in ["Z/flags/3", "c/flags/3"]
        + ["2", "4", "1", "0", "-1", "7", "x", "9".repeat(18)].map(n => "C/flags/{n}") {
      expect post_note(ann(), "{flag}/{action}").status() == 404
      expect post_note(anonymous(), "{flag}/{action}").status() == 401
    }

    with_query = post_note(ann(), "C/flags/3/{action}?from=2027-01-01T00:00:00Z")
    expect with_query.status() == 400 and with_query.text_at("field") == "from"
    expect post_note(ann(), "C/flags/3/{opposite}").status() == 409
    expect post_note(anonymous(), "C/flags/3/{action}").status() == 401
    expect (listed_flag(), held_by("C")) == before
  })
}

test "a note is kept as it was sent" {
  with_a_gap(() => {
    note: Text = each("é".repeat(200), "🔌".repeat(200), "x", " \"a\"\n<b>\\ ")
    expect post_note(ann(), "C/flags/3/accept", note).text_at("decision.note") == note
    expect ann().get("/meters/C/flags").text_at("flags.0.decision.note") == note
  })
}

// ## The billing run

fn set_back_table() -> List<Row> { rows("00:15", "01:00") + rows("00:45", "02:00", 50) }

fn with_six_meters(scene: fn()) {
  with_a_gap(() => {
    send_rows("A", rows("00:15", "02:00"))
    send_rows("B", rows("00:15", "01:00"))
    send_rows("D", set_back_table())
    send_rows("E", rows("01:15", "02:00"))
    for name in ["A", "F"] { expect call("--name {name} --lose-block 2").exit_code == 1 }
    scene()
  })
}

test "a run has a row for every meter, or for those with one status" {
  with_six_meters(() => {
    expected: List<(Text, Text)> = [
      ("A", "ready 8 800 0 0"),
      ("B", "waiting 4 400 3600 0"),
      ("C", "flagged 6 600 1800 1"),
      ("D", "flagged 10 700 0 1"),
      ("E", "partial 4 400 3600 0"),
      ("F", "waiting 0 0 7200 0"),
    ]

    period = period_of("00:00", "02:00")
    expect billing_run(period) == expected and billing_run("{period}&cursor=") == expected
    for status in ["waiting", "flagged", "partial", "ready"] {
      expect billing_run("{period}&status={status}")
        == expected.filter(row => row.1.starts_with(status))
    }
  })
}

test "a row is of just its period, even if that cuts through a reading" {
  with_six_meters(() => {
    expect billing_row_of("C", "00:00", "00:30") == "ready 2 200 0 0"
    expect billing_row_of("C", "00:30", "02:00") == "flagged 4 400 1800 1"
    expect billing_row_of("C", "00:40", "01:05") == "flagged 0 0 1200 1"
    expect billing_row_of("A", "00:05", "00:20") == "ready 1 100 0 0"
    expect billing_row_of("E", "01:00", "02:00") == "ready 4 400 0 0"
  })
}

test "missing time adds up, even if two periods meet partway through a second" {
  with_a_gap(() => {
    middle = "2027-01-01T00:40:00.25Z"
    expect billing_run("from={at("00:00")}&to={middle}")[0].1 == "flagged 2 200 600.25 1"
    expect billing_run("from={middle}&to={at("02:00")}")[0].1 == "flagged 4 400 1199.75 1"
    expect billing_run("from=0001-01-01T00:00:00Z&to=9999-12-31T23:59:59.999999Z")[0].1
      == "waiting 6 600 315537892199.999999 1"
  })
}

test "a meter is ready while its flag is accepted, in every period that the flag touches" {
  with_a_gap(() => {
    expect post_note(ann(), "C/flags/3/accept").status() == 200
    expect billing_row_of("C") == "ready 6 600 1800 0"
    expect billing_row_of("C", "00:00", "00:45") == "ready 2 200 900 0"
    expect billing_row_of("C", "00:45", "02:00") == "ready 4 400 900 0"

    expect post_note(bob(), "C/flags/3/reopen").status() == 200
    expect billing_row_of("C") == "flagged 6 600 1800 1"
  })
}

test "a new flag is open, and an accepted one stays accepted through later calls" {
  with_six_meters(() => {
    expect post_note(ann(), "D/flags/5/accept").status() == 200
    expect billing_row_of("D") == "ready 10 700 0 0"
    send_rows("D", set_back_table())
    expect billing_row_of("D") == "ready 10 700 0 0"
    send_rows("D", set_back_table() + rows("01:45", "01:45", 70))
    expect billing_row_of("D") == "waiting 11 770 0 1"
    send_rows("D", set_back_table() + rows("01:45", "02:00", 70))
    expect billing_row_of("D") == "flagged 12 840 0 1"

    listed = ann().get("/meters/D/flags")
    expect listed.text_at("flags.0.state") == "accepted"
    expect listed.json_at("flags.1")
      == `{"kind":"overlap","from":"2027-01-01T01:30:00.000Z","to":"2027-01-01T02:00:00.000Z","before_reading":11,"state":"open"}`
  })
}

test "a wild timestamp doesn't make a meter ready, even once its flags are accepted" {
  with_six_meters(() => {
    wild = Row {
      end: time.parse("2030-01-01T00:15:00Z") else panic("it's a time"),
      watt_hours: 100,
    }

    table = rows("00:15", "00:15") + [wild] + rows("00:45", "00:45")
    send_rows("G", table)
    expect billing_row_of("G") == "waiting 2 200 5400 2"
    for number in [2, 3] {
      expect post_note(ann(), "G/flags/{number}/accept").status() == 200
    }

    expect billing_row_of("G") == "waiting 2 200 5400 0"
    send_rows("G", table + rows("01:00", "02:00"))
    expect billing_row_of("G") == "ready 7 700 900 0"
  })
}

test "a run refuses a bad query by name, and a stranger gets 401 first" {
  with_a_gap(() => {
    (from, to) = ("from={at("00:00")}", "to={at("02:00")}")
    queries: List<(Text, Text)> = [
      (from, "to"),
      (to, "from"),
      ("from=&{to}", "from"),
      ("{from}&to", "to"),
      ("from=today&{to}", "from"),
      ("{from}&to=2027-02-30T00:00:00Z", "to"),
      (period_of("01:00", "01:00"), "from"),
      (period_of("02:00", "01:00"), "from"),
      ("{from}&{to}&from={at("01:00")}", "from"),
      ("{from}&{to}&status=", "status"),
      ("{from}&{to}&status=Ready", "status"),
      ("{from}&{to}&status=ready,flagged", "status"),
      ("{from}&{to}&status=ready&status=flagged", "status"),
      ("{from}&{to}&after=1", "after"),
    ]

    for (query, name) in queries {
      refusal = ann().get("/billing?{query}")
      expect refusal.status() == 400 and refusal.text_at("field") == name
      expect anonymous().get("/billing?{query}").status() == 401
    }
  })
}

type HistorySize = Int where 0 <= it <= 7

test "however long the histories are, a run's pages have each meter once" (
  sizes: List<HistorySize>,
) {
  var meters: store.Table<MeterName, Meter> = store.Table()
  for number, size in sizes {
    name = MeterName.of("M{number}") else panic("it's a name")
    meters.put(name, Meter { last_call: at("02:00"), readings: size })
  }

  var listed = List<MeterName>(), cursor: Text? = ""
  while cursor is some(given) {
    page = names_to_bill(meters, given, max_readings: 5)
    expect page.items.size == 1 or meters.get_all(page.items).sum(row => row.1.readings) <= 5
    listed.extend(page.items)
    cursor = page.next
  }

  expect listed == meters.all().keys()
}

// ## Cursors

fn listings() -> List<Text> { ["/meters?", "/billing?{period_of("00:00", "02:00")}&"] }

test "a damaged cursor is refused by name, and a stranger gets 401 first" {
  with_a_gap(() => {
    for listing in listings() {
      expect ann().get("{listing}cursor=").text_at("meters.0.name") == "C"
      for cursor in ["zz", "null", "C", "%22%22", "%20", "%00"] {
        refusal = ann().get("{listing}cursor={cursor}")
        expect refusal.status() == 400 and refusal.text_at("field") == "cursor"
        expect anonymous().get("{listing}cursor={cursor}").status() == 401
      }
    }
  })
}

type Damage = cut(at: u8) | drop(at: u8) | insert(at: u8, u8) | replace(at: u8, u8)

fn Damage.done_to(self, cursor: Str) -> Text {
  var bytes = copy cursor.bytes
  match self {
    :cut(at) => bytes.truncate(1 + Int(at) % bytes.size)
    :drop(at) => _ = bytes.remove(Int(at) % bytes.size)
    :insert(at, byte) => bytes.insert(Int(at) % (bytes.size + 1), byte % 128)
    :replace(at, byte) => bytes[Int(at) % bytes.size] = byte % 128
  }

  bytes.into_text() else panic("it's ASCII")
}

fn status_of(work: fn() fails error.Error) -> Int {
  work() catch refusal { return refusal.status }
  200
}

test "a cursor is taken only if a page gave it, however it's damaged" (damage: Damage) {
  // Each name begins the next, so a cursor that's cut short could pass for an earlier one.
  var meters: store.Table<MeterName, Meter> = store.Table()
  for size in 1..=6 {
    name = MeterName.of("0".repeat(size)) else panic("it's a name")
    meters.put(name, Meter { last_call: at("02:00"), readings: 1 })
  }

  var cursor: Text = ""
  while names_to_bill(meters, cursor, max_readings: 1).next is some(next) {
    damaged = damage.done_to(next)
    if damaged != next {
      expect status_of(() => { _ = names_to_bill(meters, damaged) }) == 400
    }

    cursor = next
  }
}

// ## Whole kWh

// Returns the first row's status, watt-hours and kWh.
fn kwh_row(from: Str, to: Str, filter: Str = "") -> Text {
  page = ann().get("/billing?{period_of(from, to)}{filter}")
  watt_hours = watt_hours_at(page, "meters.0.energy_wh")
  "{page.text_at("meters.0.status")} {watt_hours} {page.json_at("meters.0.energy_kwh")}"
}

test "a row has its kWh as a JSON integer, which is 0 if the period has no readings" {
  with_server(() => {
    send_rows("A", rows("00:15", "02:00", 1_000))
    expect ann().get("/billing?{period_of("00:00", "02:00")}").body
      == `{"meters":[{"name":"A","status":"ready","readings":8,"energy_wh":8000.000,"energy_kwh":8,"missing_seconds":0,"open_flags":0}]}`
    expect kwh_row("02:00", "03:00") == "waiting 0 0"
  })
}

test "a meter whose only call lost a block has 0 kWh" {
  with_server(() => {
    expect call("--name D --lose-block 2").exit_code == 1
    expect kwh_row("00:00", "02:00") == "waiting 0 0"
  })
}

test "a row's kWh are those of just its period" {
  with_server(() => {
    send_rows(
      "B",
      rows("00:15", "00:15", 1_000)
        + rows("00:30", "00:30", 2_000)
        + rows("00:45", "00:45", 700)
        + rows("01:00", "01:00", 900),
    )
    expect kwh_row("00:00", "01:00") == "ready 4600 5"
    expect kwh_row("00:30", "01:00") == "ready 1600 2"
  })
}

test "kWh count both passes of an overlap, through a decision, a repeat and a restart" {
  with_server(() => {
    table = rows("00:15", "01:00", 400) + rows("00:45", "02:00", 200)
    send_rows("C", table)
    expect kwh_row("00:00", "02:00") == "flagged 2800 3"
    expect kwh_row("00:00", "02:00", "&status=flagged") == "flagged 2800 3"

    expect post_note(ann(), "C/flags/5/accept").status() == 200
    expect kwh_row("00:00", "02:00") == "ready 2800 3"
    send_rows("C", table)
    expect kwh_row("00:00", "02:00") == "ready 2800 3"
    power_loss()
    start([])
    expect kwh_row("00:00", "02:00") == "ready 2800 3"
  })
}

test "the kWh of periods that meet add up, whichever is asked for first" {
  with_server(() => {
    send_rows("A", rows("00:15", "00:30", 1_500))
    expect kwh_row("00:15", "00:30") == "ready 1500 1"
    expect kwh_row("00:00", "00:15") == "ready 1500 2"
    expect kwh_row("00:00", "00:30") == "ready 3000 3"

    send_rows("A", rows("00:15", "00:45", 1_500))
    expect kwh_row("00:15", "00:30") == "ready 1500 1"
  })
}

// ## Races and failures

test "a decision that's made during the meter's call stays, and the call's own flag is open" {
  with_a_gap(() => {
    send_rows_after("C", rows("01:15", "02:00") + rows("03:00", "03:15"), () => {
      expect post_note(ann(), "C/flags/3/accept").status() == 200
    })

    expect held_by("C").ends_with("skipped, accepted gap 00:30 to 01:00, open gap 02:00 to 02:45")
    listed = ann().get("/meters/C/flags")
    expect listed.json_at("flags.1").ends_with(`"before_reading":7,"state":"open"}`)
  })
}

test "if two of the staff accept a flag at once, just one of them does" {
  with_a_gap(() => {
    replies = simulate(
      only: [],
      () => tasks.map([ann(), bob()], member => post_note(member, "C/flags/3/accept")),
    )
    expect replies.map(reply => reply.status()).sorted() == [200, 409]
    expect replies.any(reply => reply.body == listed_flag())
      and held_by("C") == with_its_gap("accepted")
  })
}

test "a run, a call and a decision all succeed at once, in any order" {
  with_server(() => {
    meter = "--name C --set-clock 2=30 --set-clock 6=-30"
    expect call("{meter} --readings 4").exit_code == 0
    replies = simulate(only: [], () => tasks.map([0, 1, 2], actor => match actor {
      0 => billing_row_of("C", "00:30", "01:00")
      1 => "{call("{meter} --readings 9").exit_code}"
      else => "{post_note(bob(), "C/flags/3/accept").status()}"
    }))

    expect replies[0] is "flagged 0 0 1800 1" | "ready 0 0 1800 0"
    expect replies[1] == "0" and replies[2] == "200"
    expect held_by("C")
      .ends_with("skipped, accepted gap 00:30 to 01:00, open overlap 01:30 to 02:00")
  })
}

test "whatever fails, a decision is saved whole or not at all, and is saved if it got its 200" {
  set_time_limit(120s)
  with_a_gap(() => {
    reply = simulate(() => post_note(ann(), "C/flags/3/accept"))
    power_loss()
    start([])
    is_saved = listed_flag().contains("accepted")
    expect is_saved or reply.end is not :status(200)
    expect held_by("C") == with_its_gap(if is_saved { "accepted" } else { "open" })
  })
}

test "a full disk doesn't pass for a decision" {
  with_a_gap(() => {
    set_disk_fault(:full)
    expect post_note(ann(), "C/flags/3/accept").status() == 507
    expect held_by("C") == with_its_gap("open")
  })
}
