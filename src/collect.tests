// These tests play a meter byte by byte, with messages that are written out by hand.
import server/scenarios { checkpoint, close, connect_to, start, wait, write_bytes }
import ./helpers/by_hand {
  accepted, answer, begin_call, block, buffer_of, call_with, counting, describe_profile, dial,
  expect_hang_up, finish_call, framed, from_meter, get_name, half_hour_reply, numbered, pieces,
  quarter, release, row, rows_at, send_table, to_meter, unspecified,
}
import ./helpers/server { ann, call, with_server }

with scenarios

// ## Billing periods, on readings whose energy is known

test "a slip in a billing script is refused, and doesn't get the total of too long a time" {
  with_server(() => {
    expect send_table(rows_at(counting(1, 192)))
    day = "2027-01-02T00:00:00Z"
    for (path, name) in [
      ("/meters/A/readings?form={day}", "form"),
      ("/meters/A/readings?From={day}", "From"),
      ("/meters/A/readings?from=", "from"),
      ("/meters/A/readings?from", "from"),
      ("/meters/A/flags?to=", "to"),
      ("/meters/A?from={day}", "from"),
      ("/meters?to={day}", "to"),
    ] {
      refusal = ann().get(path)
      expect refusal.status() == 400
      expect refusal.text_at("error") == "bad_request" and refusal.text_at("field") == name
      expect refusal.text_at("message").starts_with("{name}: ")
      expect scenarios.anonymous().get(path).status() == 401
    }

    for (query, count, energy) in [("?from={day}", 96, "9600.000"), ("", 192, "19200.000")] {
      page = ann().get("/meters/A/readings{query}")
      expect page.int_at("count") == count and page.json_at("energy_wh") == energy
    }

    expect ann().get("/meters?cursor=").text_at("meters.0.name") == "A"
  })
}

// ## What a caller can learn

// Anyone can call under any name. `call_with` checks each byte after the first message.
test "a caller is sent the same bytes, whatever is stored under the name that it gives" {
  with_server(() => {
    greeting = dial()
    close("meter")
    if each(false, true) { expect call("--name A --readings 8").exit_code == 0 }

    for _ in 0..2 {
      expect dial() == greeting
      close("meter")
      expect call_with(numbered([1, 2, 3, 4]))
    }
  })
}
