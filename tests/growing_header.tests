// At record 16,384 the header takes a fourth byte, and a name that only just fitted no longer does.
// Only encoder.tests can skip ahead to the longest header, so that one is tested there.
import captions { Sender }
import ./fixtures/studio { Studio }
import ./helpers { Viewer, pause, sizes, spoken, the_match, words }

test "a name keeps its short mentions as the header nears its next size" {
  (packet_size, name, spelled_size) = each((16, "Calvert-Lewin", 13), (9, "Kane", 6))
  var from = Sender.new(packet_size, stream: 1), viewer = Viewer {}
  _ = sizes(edit from, edit viewer, "the ".repeat(14_341))
  expect sizes(edit from, edit viewer, "{name} ".repeat(6)) == [spelled_size, 1, 1, 1, 1, 1]
}

test "so does a new story's" {
  var from = Sender.new(16, stream: 1), viewer = Viewer {}
  _ = sizes(edit from, edit viewer, "{"the ".repeat(14_085)} {the_match} #")
  expect sizes(edit from, edit viewer, "Calvert-Lewin ".repeat(6)) == [13, 3, 3, 3, 3, 3]
}

test "a new name gets no slot if the header could outgrow it during its lease" {
  (count, expected) = each((14_343, [13, 1, 1]), (14_344, [12, 12, 12]))
  var from = Sender.new(16, stream: 1), viewer = Viewer {}
  _ = sizes(edit from, edit viewer, "the ".repeat(count))
  expect sizes(edit from, edit viewer, "Calvert-Lewin ".repeat(3)) == expected
}

test "a name keeps its slot once the header has grown, and a late viewer still learns it" {
  var from = Sender.new(16, stream: 1), viewer = Viewer {}, late = Viewer {}
  _ = sizes(edit from, edit viewer, "the ".repeat(14_341) + "Calvert-Lewin said")
  for left in reverse 0..2998 {
    word = if left % 2 == 1 { "Calvert-Lewin" } else { "said" }
    from.say(word)
    if word != "said" { expect from.backlog() == 1 }
    packet = from.next_packet()
    if left >= 500 { continue }

    events = late.hear([packet])
    if left < 100 { expect events == words(word) }
  }
}

test "a pause teaches it in pieces among whole names, even with losses at a steady beat" {
  (packet_size, name) = each((16, "Calvert-Lewin"), (9, "Kane"))
  var from = Sender.new(packet_size, stream: 1)
  _ = spoken(edit from, "the ".repeat(14_000) + "{name} Al Ed ".repeat(800))
  packets = pause(edit from, 500)
  speech = spoken(edit from, "{name} Al Ed")
  for beat in 2..=8 {
    for start in 0..beat {
      var viewer = Viewer {}
      for index, packet in packets {
        if index % beat != start { _ = viewer.hear([packet]) }
      }

      expect viewer.hear(speech) == words("{name} Al Ed")
    }
  }
}

// In 12-byte packets, "Okafor" stops fitting in one refresh.
test "a late viewer catches up as the header grows" {
  var studio = Studio(12)
  for _ in 0..each(130, 164, 166) {
    studio.say("Okafor")
    for _ in 0..99 { studio.say("the") }
  }

  studio.finish()
  studio.rejoin()
  studio.expect_caught_up(["Okafor"])
}
