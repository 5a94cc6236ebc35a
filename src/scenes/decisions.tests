// Only staff accept or reopen a flag, and that changes nothing else (rule 10 in NOTES.md).
import json
import tasks
import server/scenarios { anonymous, power_loss, set_disk_fault, start }
import ../helpers/desk { billing_row_of, held_by, post_note }
import ../helpers/server { ann, bob, call, with_server }
import ../helpers/tables { rows, send_rows_after, with_a_gap }

with scenarios

fn listed_flag() -> Text { ann().get("/meters/C/flags").json_at("flags.0") }

// What C holds while its one flag is in this state.
fn with_its_gap(state: Str) -> Text {
  "complete: 6 readings, 600 Wh, 0 skipped, {state} gap 00:30 to 01:00"
}

fn decided(flag: scenarios.Reply) -> Text {
  "{flag.text_at("state")} by {flag.text_at("decision.by")}: {flag.text_at("decision.note")}"
}

test "a flag is accepted and reopened, and shows the latest decision" {
  with_a_gap(() => {
    gap = `{"kind":"gap","from":"2027-01-01T00:30:00.000Z","to":"2027-01-01T01:00:00.000Z","before_reading":3,`
    expect listed_flag() == gap + `"state":"open"}` and held_by("C") == with_its_gap("open")
    readings = ann().get("/meters/C/readings").body

    scenarios.wait(2h)
    accepted = post_note(ann(), "C/flags/3/accept", "Power cut")
    expect accepted.status() == 200 and accepted.body.starts_with(gap)
    expect decided(accepted) == "accepted by ann: Power cut"
    expect accepted.text_at("decision.at").starts_with("2027-03-01T11:00:")
    expect post_note(bob(), "C/flags/3/accept").status() == 409

    power_loss()
    start([])
    expect listed_flag() == accepted.body and held_by("C") == with_its_gap("accepted")
    expect ann().get("/meters/C/readings").body == readings

    reopened = post_note(bob(), "C/flags/3/reopen", "Wrong meter")
    expect reopened.status() == 200 and decided(reopened) == "open by bob: Wrong meter"
    expect post_note(bob(), "C/flags/3/reopen").status() == 409
    expect listed_flag() == reopened.body and held_by("C") == with_its_gap("open")
  })
}

test "a refusal changes nothing, and a stranger gets 401 first" {
  with_a_gap(() => {
    (action, opposite) = each(("accept", "reopen"), ("reopen", "accept"))
    if action == "reopen" { expect post_note(bob(), "C/flags/3/accept").status() == 200 }
    before = (listed_flag(), held_by("C"))

    bad_notes = ["", "   ", "\t\n", "\u{a0}\u{3000}", "x".repeat(201), "é".repeat(201)]
    no_notes: List<Text> = ["", "note=x", "[]", `{}`, `{"note":null}`, `{"note":1}`, `{"Note":"x"}`]
    for body in no_notes + bad_notes.map(note => json.object().put("note", note).finish()) {
      refusal = ann().post("/meters/C/flags/3/{action}", body)
      expect refusal.status() == 400 and refusal.text_at("field") == "note"
      expect refusal.text_at("error") == "bad_request"
      expect anonymous().post("/meters/C/flags/3/{action}", body).status() == 401
    }

    for flag in ["Z/flags/3", "c/flags/3"]
        + ["2", "4", "1", "0", "-1", "7", "x", "9".repeat(18)].map(n => "C/flags/{n}") {
      expect post_note(ann(), "{flag}/{action}").status() == 404
      expect post_note(anonymous(), "{flag}/{action}").status() == 401
    }

    with_query = post_note(ann(), "C/flags/3/{action}?from=2027-01-01T00:00:00Z")
    expect with_query.status() == 400 and with_query.text_at("field") == "from"
    expect post_note(ann(), "C/flags/3/{opposite}").status() == 409
    expect post_note(anonymous(), "C/flags/3/{action}").status() == 401
    expect (listed_flag(), held_by("C")) == before
  })
}

test "a note is kept as it was sent" {
  with_a_gap(() => {
    note: Text = each("é".repeat(200), "🔌".repeat(200), "x", " \"a\"\n<b>\\ ")
    expect post_note(ann(), "C/flags/3/accept", note).text_at("decision.note") == note
    expect ann().get("/meters/C/flags").text_at("flags.0.decision.note") == note
  })
}

// ## Races and failures

test "a decision that's made during the meter's call stays, and the call's own flag is open" {
  with_a_gap(() => {
    send_rows_after("C", rows("01:15", "02:00") + rows("03:00", "03:15"), () => {
      expect post_note(ann(), "C/flags/3/accept").status() == 200
    })

    expect held_by("C").ends_with("skipped, accepted gap 00:30 to 01:00, open gap 02:00 to 02:45")
    listed = ann().get("/meters/C/flags")
    expect listed.json_at("flags.1").ends_with(`"before_reading":7,"state":"open"}`)
  })
}

test "if two of the staff accept a flag at once, just one of them does" {
  with_a_gap(() => {
    replies = simulate(
      only: [],
      () => tasks.map([ann(), bob()], member => post_note(member, "C/flags/3/accept")),
    )
    expect replies.map(reply => reply.status()).sorted() == [200, 409]
    expect replies.any(reply => reply.body == listed_flag())
      and held_by("C") == with_its_gap("accepted")
  })
}

test "a run, a call and a decision all succeed at once, in any order" {
  with_server(() => {
    meter = "--name C --set-clock 2=30 --set-clock 6=-30"
    expect call("{meter} --readings 4").exit_code == 0
    replies = simulate(only: [], () => tasks.map([0, 1, 2], actor => match actor {
      0 => billing_row_of("C", "00:30", "01:00")
      1 => "{call("{meter} --readings 9").exit_code}"
      else => "{post_note(bob(), "C/flags/3/accept").status()}"
    }))

    expect replies[0] is "flagged 0 0 1800 1" | "ready 0 0 1800 0"
    expect replies[1] == "0" and replies[2] == "200"
    expect held_by("C")
      .ends_with("skipped, accepted gap 00:30 to 01:00, open overlap 01:30 to 02:00")
  })
}

test "whatever fails, a decision is saved whole or not at all, and is saved if it got its 200" {
  set_time_limit(120s)
  with_a_gap(() => {
    reply = simulate(() => post_note(ann(), "C/flags/3/accept"))
    power_loss()
    start([])
    is_saved = listed_flag().contains("accepted")
    expect is_saved or reply.end is not :status(200)
    expect held_by("C") == with_its_gap(if is_saved { "accepted" } else { "open" })
  })
}

test "a full disk doesn't pass for a decision" {
  with_a_gap(() => {
    set_disk_fault(:full)
    expect post_note(ann(), "C/flags/3/accept").status() == 507
    expect held_by("C") == with_its_gap("open")
  })
}
