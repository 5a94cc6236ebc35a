const pieces: [Str] = ["ab", "", "cd", "e"]

// Returns the reply that these blocks make, if they make one.
fn reassemble(numbers: [u32]) -> List<u8>? {
  var reassembly = Reassembly()
  for number in numbers {
    reassembly.add(Block { number, is_last: number == 4, bytes: copy pieces[number - 1].bytes })
  }

  reassembly.whole()
}

type Number = u32 where 1 <= it <= 4

expect reassemble([1, 2, 3, 4])?.utf8_lossy() == "abcde"
expect reassemble([1, 2, 3]) is none
expect reassemble([2, 3, 4]) fails :wrong_block(1, 2)
expect reassemble([1, 3, 4]) fails :wrong_block(2, 3)
expect reassemble([1, 2, 2, 3, 4]) fails :wrong_block(3, 2)

test "only all of the blocks, in order, make a reply" (numbers: List<Number>) {
  reply = reassemble(numbers.map(number => u32(number))) catch _ { none }
  expect (reply is not none) == (numbers == [1, 2, 3, 4])
}

test "a reply may take 16 MiB and no more" {
  var reassembly = Reassembly()
  reassembly.add(Block { number: 1, is_last: false, bytes: List.filled(16 << 20, u8(0)) })
  expect reassembly.add(Block { number: 2, is_last: true, bytes: [0] }) fails :too_long
}

test "empty blocks can't go on forever" {
  var reassembly = Reassembly()
  for number in 1..=100_000 {
    reassembly.add(Block { number: u32(number), is_last: false, bytes: [] })
  }

  expect reassembly.add(Block { number: 100_001, is_last: true, bytes: [] }) fails :too_long
}
