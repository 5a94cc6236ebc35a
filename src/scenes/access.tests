// Only billing staff can see readings (rule 6 in NOTES.md).
import server/scenarios { anonymous, close }
import server/two_worlds
import ../helpers/by_hand { call_with, dial, numbered }
import ../helpers/desk { post_note }
import ../helpers/server { ann, call, good_call, with_server }

with scenarios

const billing = "/billing?from=2027-01-01T00:00:00Z&to=2027-02-01T00:00:00Z"

test "only staff can see anything" {
  with_server(() => {
    expect ann().get("/meters").body == `{"meters":[]}`
    _ = good_call("--name A")
    guesser = anonymous().with_header("authorization", "Bearer {"x".repeat(32)}")
    for path in ["/meters", "/meters/A", "/meters/A/readings", "/meters/A/flags", billing] {
      expect ann().get(path).status() == 200
      expect anonymous().get(path).status() == 401
      expect guesser.get(path).status() == 401
    }
  })
}

// This calls every route, including any that's added later.
test "nobody but staff can tell that a meter has called" {
  two_worlds.run(with_server, worlds => {
    guesser = anonymous().with_header("authorization", "Bearer {"x".repeat(32)}")
    _ = worlds.secretly(owner: ann(), outsiders: [anonymous(), guesser], () => {
      _ = good_call("--name A --readings 4 --set-clock 2=60")
      ann().get("/meters/A")
    })

    for outsider in [anonymous(), guesser] {
      for action in ["accept", "reopen"] { _ = post_note(outsider, "A/flags/3/{action}") }
    }

    worlds.also_get(["/meters/A", "/meters/A/readings", "/meters/A/flags", billing])
  })
}

// Anyone can call under any name. `call_with` checks each byte after the first message.
test "a caller is sent the same bytes, whatever is stored under the name that it gives" {
  with_server(() => {
    greeting = dial()
    close("meter")
    if each(false, true) { expect call("--name A --readings 8").exit_code == 0 }

    for _ in 0..2 {
      expect dial() == greeting
      close("meter")
      expect call_with(numbered([1, 2, 3, 4]))
    }
  })
}
