// Remembers a packet with a record of each size. Each one's bytes are all its position, so one of
// a single byte at position 1 is a correction.
fn Repeater.add_packet(edit self, position: Int, sizes: [Int]) {
  @remember(sizes.map(size => List.filled(size, u8(position))), proof_only([]))
}

fn repeater_of(sizes: [Int]) -> Repeater {
  var repeater = Repeater()
  for at, size in sizes { repeater.add_packet(at, [size]) }
  repeater
}

test "records in a row share a prefix, and only the latest 16 are kept" {
  var repeater = repeater_of(List.filled(20, 1))

  // In speech the latest six are chosen first, so it takes two prefixes until the others meet them.
  (room, is_pause) = each((18, true), (19, false), (100, true), (100, false))
  expect repeater.fill(room, is_pause) == [u8(0x10), 0xff] + List.filled_by(16, at => u8(4 + at))
}

test "a record that doesn't fit is passed over, and keeps its place" {
  var repeater = repeater_of([1, 4, 1])
  expect repeater.fill(6, is_pause: true) == [0x10, 0x20, 0, 0x10, 0x00, 2]
  expect repeater.fill(6, is_pause: true) == [0x10, 0x10, 1, 1, 1, 1]
}

test "in a pause all 16 take turns, and in speech the latest six do" {
  var repeater = repeater_of(List.filled(16, 1))
  expect List.filled_by(32, _ => Int(repeater.fill(3, is_pause: true)[2]))
    == List.filled_by(32, turn => turn % 16)
  expect List.filled_by(8, _ => Int(repeater.fill(3, is_pause: false)[2]))
    == [10, 11, 12, 13, 14, 15, 10, 11]
}

test "a repeater is behind if it has room for an older record that it has never repeated" {
  var repeater = repeater_of([4, 1, 1])
  expect repeater.is_behind(6) and not repeater.is_behind(5)
  _ = repeater.fill(6, is_pause: false)
  expect not repeater.is_behind(6)
}

test "fast speech doesn't put a repeater behind" {
  var repeater = repeater_of([4, 1, 1])
  repeater.add_packet(3, [1, 1])
  expect not repeater.is_behind(6)
}

test "a correction and the three records after it go first once more, when it's four back" {
  var repeater = repeater_of([2, 1, 1, 1])
  _ = repeater.fill(100, is_pause: false)
  expect not repeater.is_behind(6)
  for position in 4..8 { repeater.add_packet(position, [1]) }
  expect repeater.fill(6, is_pause: false) == [0x10, 0x63, 1, 2, 3, 4]
  expect repeater.fill(5, is_pause: false) == [0x10, 0x22, 5, 6, 7]
}

test "a paired record goes first, and then urgent ones, oldest first however long they've waited" {
  var repeater = repeater_of([2, 1, 1, 1])
  _ = repeater.fill(3, is_pause: true, first: 3)
  repeater.add_packet(4, [1])
  repeater.add_packet(5, [1])
  expect repeater.fill(3, is_pause: true, first: 1)[2] == 5
  expect List.filled_by(4, _ => Int(repeater.fill(3, is_pause: true)[2])) == [1, 2, 3, 4]
}

test "a repeat is forgotten after 64 packets" {
  var repeater = repeater_of([4, 2, 2])
  _ = repeater.fill(6, is_pause: false)
  for _ in 0..64 {
    expect not repeater.is_behind(6)
    _ = repeater.fill(0, is_pause: false)
  }

  expect repeater.is_behind(6)
}
