// Calls that overlap count no reading twice (rule 2 in NOTES.md), and staff see the latest one.
import tasks
import server/scenarios { checkpoint, wait, write_bytes }
import ../helpers/by_hand { begin_call, finish_call, from_meter }
import ../helpers/desk { holdings }
import ../helpers/server { ann, good_call, with_server }

with scenarios

test "calls that overlap store each reading once, and keep meters apart" {
  with_server(() => {
    calls = [
      "--name A --readings 12",
      "--name A --readings 9",
      "--name A --readings 12",
      "--name B --readings 5",
    ]
    held = simulate(
      only: [],
      () => tasks.map(calls, arguments => good_call("{arguments} --set-clock 6=-30")),
    )
    expect holdings() == held[0]
    expect ann().get("/meters/A/readings").int_at("count") == 12
    expect ann().get("/meters/A").int_at("flags") == 1
    expect ann().get("/meters/B/readings").int_at("count") == 5
  })
}

test "a table that's held up until a newer one is saved has each of its readings counted once" {
  with_server(() => {
    // The clock was set back before the last row, which is a twin of the first.
    record = [1, 2, 3, 4, 5, 6, 7, 1]
    begin_call("older")
    begin_call("newer")
    finish_call("newer", record[2..])
    finish_call("older", record[..6])

    // The older table's first row can't be told from its twin, but its second is new.
    expect ann().get("/meters/A").int_at("readings") == 7

    begin_call("next")
    finish_call("next", record[3..] + [8])
    expect ann().get("/meters/A").int_at("readings") == 8
  })
}

test "a meter that redials isn't shown as failed when its dead call times out" {
  with_server(() => {
    begin_call("dead")
    begin_call("redialed")
    finish_call("redialed", [1, 2])
    completed = ann().get("/meters/A").body

    since = checkpoint()
    wait(2m)
    expect since.was_logged("answer in time")
    expect ann().get("/meters/A").body == completed
  })
}

test "in whatever order calls end, staff see the outcome of the one that began last" {
  with_server(() => {
    for number in 0..3 { begin_call("call {number}") }
    var latest = 0, shown = "", stored = 0
    for number in each([0, 1, 2], [0, 2, 1], [1, 0, 2], [1, 2, 0], [2, 0, 1], [2, 1, 0]) {
      is_good = each(true, false)
      if is_good {
        finish_call("call {number}", [number])
        stored += 1
      } else {
        expect write_bytes("call {number}", from_meter("C4 01 C5 01 0{number}"), 5s).is_closed()
      }

      if number >= latest {
        latest = number
        shown = if is_good { `"complete"` } else { "(data-access-result {number})" }
      }

      meter = ann().get("/meters/A")
      expect meter.contains(shown) and meter.int_at("readings") == stored
      expect meter.contains("last_complete") == (stored > 0)
    }
  })
}
