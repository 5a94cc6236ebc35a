// What a member of staff asks the server, with its answers in a few words.
import json
import server/scenarios { Reply, TestClient }
import ./server { ann }
import ./tables { at }

// `action` is the end of the path, such as "C/flags/3/accept".
pub fn post_note(client: TestClient, action: Str, note: Str = "Looked into") -> Reply {
  client.post("/meters/{action}", json.object().put("note", note).finish())
}

// Sums up a meter, as in "complete: 5 readings, 500 Wh, 1 skipped, open gap 00:30 to 00:45", and
// checks that the routes agree about it.
pub fn held_by(name: Str) -> Text {
  (entry, listed) = (ann().get("/meters/{name}"), ann().get("/meters/{name}/flags"))
  flags = List.filled_by(listed.int_at("flags.size"), i => {
    times = ["from", "to"].map(field => copy listed.text_at("flags.{i}.{field}")[11..16])
    "{listed.text_at("flags.{i}.state")} {listed.text_at("flags.{i}.kind")} {times.join(" to ")}"
  })

  expect ann().get("/meters").body.contains(entry.body)
  expect entry.contains("first_skipped") == (entry.int_at("skipped_rows") > 0)
  expect entry.int_at("flags") == flags.size
  expect entry.int_at("open_flags") == flags.count(flag => flag.starts_with("open"))
  expect ann().get("/meters/{name}/readings").int_at("flags") == flags.size

  totals: List<Text> = [
    "{entry.int_at("readings")} readings",
    "{watt_hours_at(entry, "energy_wh")} Wh",
    "{entry.int_at("skipped_rows")} skipped",
  ]

  "{entry.text_at("last_outcome")}: {(totals + flags).join(", ")}"
}

// Returns an energy, which is always sent with three places, without those if they're zeros.
pub fn watt_hours_at(reply: Reply, path: Str) -> Text {
  energy = reply.json_at(path)
  expect energy[energy.size - 4] == '.'
  energy.trim_suffix(".000")
}

// Returns what staff see of the first meter, in the words that the simulated meter prints.
pub fn holdings() -> Text {
  listing = ann().get("/meters")
  (name, count) = (listing.text_at("meters.0.name"), listing.int_at("meters.0.readings"))
  "{name} holds {count} readings, of {watt_hours_at(listing, "meters.0.energy_wh")} Wh in all\n"
}

pub fn period_of(from: Str, to: Str) -> Text { "from={at(from)}&to={at(to)}" }

// Returns each meter's name, and its status, readings, watt-hours, missing seconds and open flags.
pub fn billing_run(query: Str) -> List<(Text, Text)> {
  page = ann().get("/billing?{query}")
  expect not page.contains(`"next"`)
  List.filled_by(page.int_at("meters.size"), i => {
    numbers = ["readings", "energy_wh", "missing_seconds", "open_flags"].map(
      field => copy page.json_at("meters.{i}.{field}").trim_suffix(".000")
    )
    (page.text_at("meters.{i}.name"), "{page.text_at("meters.{i}.status")} {numbers.join(" ")}")
  })
}

pub fn billing_row_of(name: Str, from: Str = "00:00", to: Str = "02:00") -> Text {
  Map.of_pairs(billing_run(period_of(from, to))).get(name) else panic("every meter has a row")
}
