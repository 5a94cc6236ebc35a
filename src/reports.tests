import ./flags { SetBack }
import ./helpers/samples { interval_to, minute }

const all_time = Span { from: none, to: none }

fn history_ending_at(minutes: [Int], set_backs: [SetBack] = []) -> History {
  History { intervals: minutes.map(end => interval_to(end)), set_backs }
}

test "a period has both passes of a repeated interval, and only its own flags" {
  history = history_ending_at([15, 30, 45, 30, 45, 60, 120])
  page = reading_page(history, Span { from: minute(15), to: minute(60) }, 0, 2)
  expect (page.count, page.flags, page.next) == (5, 1, 3) and page.energy_wh == 5
  expect page.readings.map(reading => reading.number) == [2, 3]
}

test "a period that's all inside a gap is flagged, though it has no readings" {
  page =
    reading_page(history_ending_at([15, 600]), Span { from: minute(60), to: minute(120) }, 0, 9)
  expect (page.count, page.flags) == (0, 1)
}

type Quarter = Int where 0 <= it <= 5

test "the pages show every reading and every flag once" (
  quarters: List<Quarter>,
  set_back_to: List<Quarter>,
) {
  set_backs = set_back_to.map(quarter => SetBack { from: minute(15 * quarter), to: minute(90) })
  history = history_ending_at(quarters.map(quarter => 15 * quarter), set_backs)
  var numbers = List<Int>(), flagged = List<Int>(), after: Size? = 0
  while after is some(number) {
    page = reading_page(history, all_time, number, 2)
    for reading in page.readings { numbers.push(reading.number) }
    after = page.next
  }

  after = 0
  while after is some(number) {
    page = flag_page(history, all_time, number, 2)
    for flag in page.flags { flagged.push(flag_view(flag, none).before_reading) }
    after = page.next
  }

  expect numbers == List.filled_by(quarters.size, i => i + 1)
  expect flagged
    == numbers.filter(n => n > 1 and quarters[n - 1] != quarters[n - 2] + 1)
      + List.filled_by(set_backs.size, i => 1_000_000_001 + i)
}
