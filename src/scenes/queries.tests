// A query is used as it was given, or is refused by name, so that a total is only ever given for
// the period that was asked for (rule 7 in NOTES.md).
import server/scenarios { anonymous }
import ../helpers/by_hand { counting, rows_at, send_table }
import ../helpers/desk { billing_run, period_of, watt_hours_at }
import ../helpers/server { ann, good_call, with_server }
import ../helpers/tables { at, send_rows, usual_table, with_a_gap }

with scenarios

test "the routes pass on each end of a period, and where a page starts" {
  with_server(() => {
    // There's a gap from 01:00 to 02:00, and an overlap from 02:30 to 03:00.
    _ = good_call("--name A --readings 12 --set-clock 4=60 --set-clock 8=-30")
    for (query, first_flag, flag_count, first_reading, reading_count) in [
      ("from=2027-01-01T02:00:00Z", 9, 1, 5, 8),
      ("to=2027-01-01T02:30:00Z", 5, 1, 1, 6),
      ("from=2027-01-01T01:59:59Z&to=2027-01-01T02:30:01Z", 5, 2, 5, 2),
      ("after=4", 5, 2, 5, 8),
      ("after=5", 9, 1, 6, 7),
    ] {
      flags = ann().get("/meters/A/flags?{query}")
      expect flags.int_at("flags.0.before_reading") == first_flag
      expect flags.int_at("flags.size") == flag_count

      readings = ann().get("/meters/A/readings?{query}")
      expect readings.int_at("readings.0.number") == first_reading
      expect readings.int_at("readings.size") == reading_count
    }
  })
}

test "a period's times may have UTC offsets" {
  with_server(() => {
    send_rows("D", usual_table())
    period = "from=2027-01-01T01:15:00%2B01:00&to=2026-12-31T19:45:00-05:00"
    page = ann().get("/meters/D/readings?{period}")
    expect page.int_at("count") == 2 and watt_hours_at(page, "energy_wh") == "500"
    expect billing_run(period) == [("D", "ready 2 500 0 0")]
    expect ann().get("/billing?{period}").int_at("meters.0.energy_kwh") == 1
  })
}

test "an unknown meter or a bad period is refused" {
  with_server(() => {
    _ = good_call("--name A")
    for path in ["B", "B/readings", "B/flags"] {
      expect ann().get("/meters/{path}").status() == 404
    }

    for query in ["from=today", "after=-1", "from=2027-02-01T00:00:00Z&to=2027-01-01T00:00:00Z"] {
      expect ann().get("/meters/A/readings?{query}").status() == 400
    }
  })
}

test "every route either uses each part of a query, or refuses it by name" {
  with_server(() => {
    _ = good_call("--name A --readings 8 --set-clock 4=60")
    (path, taken) = each(
      ("/meters", "cursor"),
      ("/meters/A", ""),
      ("/meters/A/readings", "from to after"),
      ("/meters/A/flags", "from to after"),
    )

    names = ["from", "to", "after", "cursor", "name", "TO", "t", "tos", "to[]", "to.x", "?to", "é"]
    for name in names {
      value: Text = match name {
        "from" => "2027-01-01T02:30:00Z"
        "after" => "5"
        "cursor" => ""
        else => "2027-01-01T00:30:00Z"
      }

      // Each of the route's other names also goes before and after this one.
      others = taken.words().filter(other => other != name).map(other => match other {
        "from" => "from=2027-01-01T00:00:00Z"
        "to" => "to=2027-01-02T00:00:00Z"
        "after" => "after=0"
        else => "cursor="
      })

      for ending in ["={value}", "=", ""] {
        part = "{name.percent_encode()}{ending}"
        for query in [part] + others.flat_map(other => ["{other}&{part}", "{part}&{other}"]) {
          reply = ann().get("{path}?{query}")
          if not taken.words().has(name) or (name != "cursor" and ending.size <= 1) {
            expect reply.status() == 400 and reply.text_at("field") == name
          } else {
            expect reply.status() == 200
            expect (reply.body == ann().get(path).body) == (name == "cursor")
          }
        }
      }
    }
  })
}

test "a slip in a billing script is refused, and doesn't get the total of too long a time" {
  with_server(() => {
    expect send_table(rows_at(counting(1, 192)))
    day = "2027-01-02T00:00:00Z"
    for (path, name) in [
      ("/meters/A/readings?form={day}", "form"),
      ("/meters/A/readings?From={day}", "From"),
      ("/meters/A/readings?from=", "from"),
      ("/meters/A/readings?from", "from"),
      ("/meters/A/flags?to=", "to"),
      ("/meters/A?from={day}", "from"),
      ("/meters?to={day}", "to"),
    ] {
      refusal = ann().get(path)
      expect refusal.status() == 400
      expect refusal.text_at("error") == "bad_request" and refusal.text_at("field") == name
      expect refusal.text_at("message").starts_with("{name}: ")
      expect scenarios.anonymous().get(path).status() == 401
    }

    for (query, count, energy) in [("?from={day}", 96, "9600.000"), ("", 192, "19200.000")] {
      page = ann().get("/meters/A/readings{query}")
      expect page.int_at("count") == count and page.json_at("energy_wh") == energy
    }

    expect ann().get("/meters?cursor=").text_at("meters.0.name") == "A"
  })
}

test "a run refuses a bad query by name, and a stranger gets 401 first" {
  with_a_gap(() => {
    (from, to) = ("from={at("00:00")}", "to={at("02:00")}")
    queries: List<(Text, Text)> = [
      (from, "to"),
      (to, "from"),
      ("from=&{to}", "from"),
      ("{from}&to", "to"),
      ("from=today&{to}", "from"),
      ("{from}&to=2027-02-30T00:00:00Z", "to"),
      (period_of("01:00", "01:00"), "from"),
      (period_of("02:00", "01:00"), "from"),
      ("{from}&{to}&from={at("01:00")}", "from"),
      ("{from}&{to}&status=", "status"),
      ("{from}&{to}&status=Ready", "status"),
      ("{from}&{to}&status=ready,flagged", "status"),
      ("{from}&{to}&status=ready&status=flagged", "status"),
      ("{from}&{to}&after=1", "after"),
    ]

    for (query, name) in queries {
      refusal = ann().get("/billing?{query}")
      expect refusal.status() == 400 and refusal.text_at("field") == name
      expect anonymous().get("/billing?{query}").status() == 401
    }
  })
}

fn listings() -> List<Text> { ["/meters?", "/billing?{period_of("00:00", "02:00")}&"] }

test "a damaged cursor is refused by name, and a stranger gets 401 first" {
  with_a_gap(() => {
    for listing in listings() {
      expect ann().get("{listing}cursor=").text_at("meters.0.name") == "C"
      for cursor in ["zz", "null", "C", "%22%22", "%20", "%00"] {
        refusal = ann().get("{listing}cursor={cursor}")
        expect refusal.status() == 400 and refusal.text_at("field") == "cursor"
        expect anonymous().get("{listing}cursor={cursor}").status() == 401
      }
    }
  })
}
