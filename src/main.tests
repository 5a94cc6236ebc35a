// What staff see of the meters' calls.
import tasks
import server/scenarios {
  anonymous, becomes_true, checkpoint, power_loss, send_sigterm, set_disk_fault, start,
}
import server/two_worlds
import ./helpers/desk { holdings, post_note }
import ./helpers/server { ann, call, good_call, meter_port, with_server }

with scenarios

const billing = "/billing?from=2027-01-01T00:00:00Z&to=2027-02-01T00:00:00Z"

test "only staff can see anything" {
  with_server(() => {
    expect ann().get("/meters").body == `{"meters":[]}`
    _ = good_call("--name A")
    guesser = anonymous().with_header("authorization", "Bearer {"x".repeat(32)}")
    for path in ["/meters", "/meters/A", "/meters/A/readings", "/meters/A/flags", billing] {
      expect ann().get(path).status() == 200
      expect anonymous().get(path).status() == 401
      expect guesser.get(path).status() == 401
    }
  })
}

// This calls every route, including any that's added later.
test "nobody but staff can tell that a meter has called" {
  two_worlds.run(with_server, worlds => {
    guesser = anonymous().with_header("authorization", "Bearer {"x".repeat(32)}")
    _ = worlds.secretly(owner: ann(), outsiders: [anonymous(), guesser], () => {
      _ = good_call("--name A --readings 4 --set-clock 2=60")
      ann().get("/meters/A")
    })

    for outsider in [anonymous(), guesser] {
      for action in ["accept", "reopen"] { _ = post_note(outsider, "A/flags/3/{action}") }
    }

    worlds.also_get(["/meters/A", "/meters/A/readings", "/meters/A/flags", billing])
  })
}

test "the routes pass on each end of a period, and where a page starts" {
  with_server(() => {
    // There's a gap from 01:00 to 02:00, and an overlap from 02:30 to 03:00.
    _ = good_call("--name A --readings 12 --set-clock 4=60 --set-clock 8=-30")
    for (query, first_flag, flag_count, first_reading, reading_count) in [
      ("from=2027-01-01T02:00:00Z", 9, 1, 5, 8),
      ("to=2027-01-01T02:30:00Z", 5, 1, 1, 6),
      ("from=2027-01-01T01:59:59Z&to=2027-01-01T02:30:01Z", 5, 2, 5, 2),
      ("after=4", 5, 2, 5, 8),
      ("after=5", 9, 1, 6, 7),
    ] {
      flags = ann().get("/meters/A/flags?{query}")
      expect flags.int_at("flags.0.before_reading") == first_flag
      expect flags.int_at("flags.size") == flag_count

      readings = ann().get("/meters/A/readings?{query}")
      expect readings.int_at("readings.0.number") == first_reading
      expect readings.int_at("readings.size") == reading_count
    }
  })
}

test "an unknown meter or a bad period is refused" {
  with_server(() => {
    _ = good_call("--name A")
    for path in ["B", "B/readings", "B/flags"] {
      expect ann().get("/meters/{path}").status() == 404
    }

    for query in ["from=today", "after=-1", "from=2027-02-01T00:00:00Z&to=2027-01-01T00:00:00Z"] {
      expect ann().get("/meters/A/readings?{query}").status() == 400
    }
  })
}

test "every route either uses each part of a query, or refuses it by name" {
  with_server(() => {
    _ = good_call("--name A --readings 8 --set-clock 4=60")
    (path, taken) = each(
      ("/meters", "cursor"),
      ("/meters/A", ""),
      ("/meters/A/readings", "from to after"),
      ("/meters/A/flags", "from to after"),
    )

    names = ["from", "to", "after", "cursor", "name", "TO", "t", "tos", "to[]", "to.x", "?to", "é"]
    for name in names {
      value: Text = match name {
        "from" => "2027-01-01T02:30:00Z"
        "after" => "5"
        "cursor" => ""
        else => "2027-01-01T00:30:00Z"
      }

      // Each of the route's other names also goes before and after this one.
      others = taken.words().filter(other => other != name).map(other => match other {
        "from" => "from=2027-01-01T00:00:00Z"
        "to" => "to=2027-01-02T00:00:00Z"
        "after" => "after=0"
        else => "cursor="
      })

      for ending in ["={value}", "=", ""] {
        part = "{name.percent_encode()}{ending}"
        for query in [part] + others.flat_map(other => ["{other}&{part}", "{part}&{other}"]) {
          reply = ann().get("{path}?{query}")
          if not taken.words().has(name) or (name != "cursor" and ending.size <= 1) {
            expect reply.status() == 400 and reply.text_at("field") == name
          } else {
            expect reply.status() == 200
            expect (reply.body == ann().get(path).body) == (name == "cursor")
          }
        }
      }
    }
  })
}
