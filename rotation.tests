// Makes a table with a name for each lease.
fn table_of(leases: [Int]) -> Names {
  var known = Names()
  for slot, lease in leases { known.define(slot, "Ann", lease, 0) }
  known
}

// Each refresh of "Ann" takes five bytes.
fn next_slots(edit rotation: Rotation, known: Names, room: Size) -> List<Int> {
  wire.parse(wire.header(0) + rotation.fill(known, 0, room)).refreshes.map(each => Int(each.slot))
}

fn turns(known: Names, count: Size) -> List<Int> {
  var rotation = Rotation()
  List.filled(count, 0).flat_map(_ => next_slots(edit rotation, known, 5))
}

test "equally useful names take turns" {
  expect turns(table_of([32, 32, 32]), 7) == [0, 1, 2, 0, 1, 2, 0]
}

test "the most useful name goes first, and most often" {
  slots = turns(table_of([32, 32, 32, 32, 255, 32, 32, 32, 32]), 160)
  expect slots[0] == 4
  for other in [0, 1, 2, 3, 5, 6, 7, 8] {
    expect slots.count(slot => slot == 4) >= 4 * slots.count(slot => slot == other)
  }
}

test "the least useful name still gets its turn in a full table" {
  expect turns(table_of(List.filled(31, 255) + [1]), 256).has(31)
}

test "a packet has each name at most once, and none whose lease has run out" {
  var rotation = Rotation()
  expect next_slots(edit rotation, table_of([32, 0, 64]), 100) == [2, 0]
}

test "a long name neither holds up short ones nor loses its place" {
  var rotation = Rotation(), known = table_of([32, 32])
  known.define(0, "Andersson", 32, 0)
  for _ in 0..3 { expect next_slots(edit rotation, known, 5) == [1] }
  expect next_slots(edit rotation, known, 4) == []
  expect next_slots(edit rotation, known, 8) == [0]
}
