// What a viewer is shown for a loss, until it's repaired.
import captions { Event, Receiver, Repair, Sender }
import ./helpers { Viewer, burst, live_only, spoken, words }

test "a word that was predicted from a lost one is a gap" {
  var from = Sender.new(16, stream: 1), viewer = Viewer {}
  var packets = live_only(spoken(edit from, "the prime minister said that heavy rain"))
  packets.remove(1)
  expect viewer.hear(packets) == words("the") + [:lost, :gap, :gap] + words("that heavy rain")
}

test "a run of predictions costs at most seven gaps" {
  var from = Sender.new(16, stream: 1), viewer = Viewer {}
  packets = live_only(spoken(edit from, "still ".repeat(21)))
  events = viewer.hear(packets[1..])
  expect events == [Event.lost] + List.filled(7, Event.gap) + words("still ".repeat(13))
}

test "a lost word is reported by the next packet, even if nothing more is said" {
  var from = Sender.new(16, stream: 1), to = Receiver.new()
  _ = spoken(edit from, "Goodnight.")
  expect to.receive(from.next_packet())
    == [:lost, :repair(Repair { removed: 1, added: [:word("Goodnight.")] })]
  expect to.receive(from.next_packet()) == []
}

test "losing a packet with no live text costs nothing" {
  var from = Sender.new(16, stream: 1), viewer = Viewer {}
  _ = viewer.hear(spoken(edit from, "the prime"))
  _ = from.next_packet()
  expect viewer.hear(spoken(edit from, "minister")) == words("minister")
}

test "an outage is noticed, even if its length is a round number" {
  var from = Sender.new(16, stream: 1), viewer = Viewer {}
  _ = viewer.hear(spoken(edit from, "the heavy"))
  _ = burst(edit from, "prime ".repeat(each(128, 256, 16_384, 65_536)))
  expect viewer.hear(spoken(edit from, "minister")) == [:lost, :gap]
}

test "no part of a long word is shown if one of its pieces was lost" {
  var from = Sender.new(9, stream: 1), viewer = Viewer {}
  var packets = burst(edit from, "pneumonoultramicroscopicsilicovolcano")
  expect packets.size == 4
  missing = each(0..4)
  packets.remove(missing)
  packets.push(from.next_packet())
  expect viewer.hear(packets) == if missing == 3 { [:lost] } else { [:lost, :gap] }
}

test "a name whose definition was lost is a gap, and the other names are kept" {
  var from = Sender.new(16, stream: 1), viewer = Viewer {}
  var packets = live_only(spoken(edit from, "Okafor to Lindqvist to Okafor to Lindqvist"))
  packets.remove(2)
  expect viewer.hear(packets)
    == words("Okafor to") + [Event.lost] + words("to Okafor to") + [Event.gap]
}

test "a slot's old name is never shown for its new one" {
  var from = Sender.new(16, stream: 1), viewer = Viewer {}
  _ = viewer.hear(spoken(edit from, "Okafor " + "the ".repeat(255)))
  packets = spoken(edit from, "Lindqvist Lindqvist")
  expect packets[1][3] == 0x28  // This is the slot that Okafor had.
  expect viewer.hear([packets[1]]) == [:lost, :gap]
}
