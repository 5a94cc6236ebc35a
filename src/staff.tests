// Following cursors lists each meter once (rule 13 in NOTES.md). The routes are tested in scenes/.
import ./helpers/tables { at }

type HistorySize = Int where 0 <= it <= 7

test "however long the histories are, a run's pages have each meter once" (
  sizes: List<HistorySize>,
) {
  var meters: store.Table<MeterName, Meter> = store.Table()
  for number, size in sizes {
    name = MeterName.of("M{number}") else panic("it's a name")
    meters.put(name, Meter { last_call: at("02:00"), readings: size })
  }

  var listed = List<MeterName>(), cursor: Text? = ""
  while cursor is some(given) {
    page = names_to_bill(meters, given, max_readings: 5)
    expect page.items.size == 1 or meters.get_all(page.items).sum(row => row.1.readings) <= 5
    listed.extend(page.items)
    cursor = page.next
  }

  expect listed == meters.all().keys()
}

type Damage = cut(at: u8) | drop(at: u8) | insert(at: u8, u8) | replace(at: u8, u8)

fn Damage.done_to(self, cursor: Str) -> Text {
  var bytes = copy cursor.bytes
  match self {
    :cut(at) => bytes.truncate(1 + Int(at) % bytes.size)
    :drop(at) => _ = bytes.remove(Int(at) % bytes.size)
    :insert(at, byte) => bytes.insert(Int(at) % (bytes.size + 1), byte % 128)
    :replace(at, byte) => bytes[Int(at) % bytes.size] = byte % 128
  }

  bytes.into_text() else panic("it's ASCII")
}

fn status_of(work: fn() fails error.Error) -> Int {
  work() catch refusal { return refusal.status }
  200
}

test "a cursor is taken only if a page gave it, however it's damaged" (damage: Damage) {
  // Each name begins the next, so a cursor that's cut short could pass for an earlier one.
  var meters: store.Table<MeterName, Meter> = store.Table()
  for size in 1..=6 {
    name = MeterName.of("0".repeat(size)) else panic("it's a name")
    meters.put(name, Meter { last_call: at("02:00"), readings: 1 })
  }

  var cursor: Text = ""
  while names_to_bill(meters, cursor, max_readings: 1).next is some(next) {
    damaged = damage.done_to(next)
    if damaged != next {
      expect status_of(() => { _ = names_to_bill(meters, damaged) }) == 400
    }

    cursor = next
  }
}
