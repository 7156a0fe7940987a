// Makes a table with a name for each lease.
fn table_of(leases: [Int]) -> Names {
  var known = Names()
  for slot, lease in leases { known.define(slot, "Ann", lease, 0) }
  known
}

fn next_refreshes(edit rotation: Rotation, known: Names, room: Size) -> List<Refresh> {
  wire.parse(wire.header(1, 0) + rotation.fill(known, 0, room)).refreshes
}

// Each refresh of "Ann" takes five bytes.
fn next_slots(edit rotation: Rotation, known: Names, room: Size) -> List<Int> {
  next_refreshes(edit rotation, known, room).map(each => Int(each.slot))
}

fn turns(known: Names, count: Size) -> List<Int> {
  var rotation = Rotation()
  List.filled(count, 0).flat_map(_ => next_slots(edit rotation, known, 5))
}

test "equally useful names take turns" {
  expect turns(table_of([32, 32, 32]), 7) == [0, 1, 2, 0, 1, 2, 0]
}

test "the most useful name goes first, and most often" {
  slots = turns(table_of([32, 32, 32, 32, 255, 32, 32, 32, 32]), 160)
  expect slots[0] == 4
  for other in [0, 1, 2, 3, 5, 6, 7, 8] {
    expect slots.count(slot => slot == 4) >= 4 * slots.count(slot => slot == other)
  }
}

test "the least useful name still gets its turn in a full table" {
  expect turns(table_of(List.filled(31, 255) + [1]), 256).has(31)
}

test "a packet has each name at most once, and none whose lease has run out" {
  var rotation = Rotation()
  expect next_slots(edit rotation, table_of([32, 0, 64]), 100) == [2, 0]
}

fn next_texts(edit rotation: Rotation, known: Names, room: Size) -> List<(Portion, Text)> {
  next_refreshes(edit rotation, known, room).map(each => (each.portion, each.text.utf8_lossy()))
}

test "with no room for a piece, a long name neither holds up short ones nor loses its place" {
  var rotation = Rotation(), known = Names()
  known.define(0, "Andersson", 32, 0)
  known.define(1, "e", 32, 0)
  for _ in 0..3 { expect next_slots(edit rotation, known, 3) == [1] }
  expect next_slots(edit rotation, known, 2) == []
  expect next_texts(edit rotation, known, 8) == [(:whole(32), "Andersson")]
}

test "a name that doesn't fit is sent in pieces, and keeps its turn until the last" {
  var rotation = Rotation(), known = Names()
  known.define(0, "Andersson", 32, 0)
  expect next_texts(edit rotation, known, 4) == [(:beginning(32), "A")]
  known.define(1, "Ann", 255, 0)
  expect next_texts(edit rotation, known, 6) == [(:middle(1), "nders")]
  expect next_texts(edit rotation, known, 3) == []
  expect next_texts(edit rotation, known, 5) == [(:ending(6), "son")]
  expect next_texts(edit rotation, known, 5) == [(:whole(255), "Ann")]
}

test "a shorter name that takes an unfinished one's slot is sent from its beginning" {
  var rotation = Rotation(), known = Names()
  known.define(0, "Andersson", 32, 0)
  expect next_texts(edit rotation, known, 7) == [(:beginning(32), "Ander")]
  known.define(0, each("Bob", "Bobby"), 32, 0)
  expect next_texts(edit rotation, known, 4) == [(:beginning(32), "B")]
}

test "a first piece says whether a handover is going on" {
  var rotation = Rotation(), known = table_of([1])
  known.start_story(0)
  known.define(0, "Andersson", 32, 0)
  (number, portion) = each((7, Portion.handover_beginning(32)), (8, Portion.beginning(31)))
  expect wire.parse(wire.header(1, number) + rotation.fill(known, number, 4)).refreshes
    == [Refresh { slot: 0, portion, text: ['A'] }]
}
