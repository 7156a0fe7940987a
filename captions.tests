import ./names { Portion, Refresh }
import ./styles { Style }
import ./tests/helpers { Viewer, burst, drain, live_only, pause, spoken, words }

test "a word is in the very next packet, and so is a correction" {
  var from = Sender.new(16, stream: 1), to = Receiver.new()
  for word in "Good evening from Ljubljana.".words() {
    from.say(word)
    expect to.receive(from.next_packet()) == [:word(word)]
  }

  from.take_back()
  from.say("Zagreb.")
  expect to.receive(from.next_packet()) == [:take_back, :word("Zagreb.")]
  expect to.receive(from.next_packet()) == []
}

test "each packet spends one byte on its stream, even if it has no text" (stream: StreamNumber) {
  var from = Sender.new(9, stream)
  expect from.next_packet() == [u8(stream), 0]
  from.say("the")
  from.take_back()
  expect from.next_packet() == [u8(stream), 0, 0xa8, 0x01]
  expect from.next_packet() == [u8(stream), 2, 0x10, 0x11, 0xa8, 0x01]
}

test "a burst of words fills each packet before it starts the next" {
  var from = Sender.new(9, stream: 1)
  expect live_only(burst(edit from, "the ".repeat(16))).map(packet => packet.size) == [9, 9, 4]
}

test "the backlog counts the bytes that aren't in a packet yet" {
  var from = Sender.new(9, stream: 1)
  for _ in 0..5 { from.say("The") }
  expect from.backlog() == 10
  _ = from.next_packet()
  expect from.backlog() == 4
}

test "only a word that was said can be taken back" {
  var from = Sender.new(9, stream: 1)
  expect from.take_back() fails NothingToTakeBack {}
  expect not from.has_live_text()
  from.say("one")
  from.take_back()
  expect from.take_back() fails NothingToTakeBack {}
}

test "any text can be a word, at any packet size" {
  word = each("", " ", "a b\n", "\0", "McDonald's", "東京都", "👩‍🚀!", "Llanfair".repeat(200))
  var from = Sender.new(each(9, 10, 16, 1500), stream: 1), viewer = Viewer {}
  from.say(word)
  expect viewer.hear(drain(edit from)) == [:word(word)]
}

test "a packet that can't be read changes nothing" {
  var from = Sender.new(16, stream: 1), viewer = Viewer {}
  packets = burst(edit from, "heavy rain")
  expect viewer.receiver.receive(packets[0] + [0x07]) fails Damaged { offset: 5 }
  expect viewer.hear(packets) == words("heavy rain")
}

test "a word that was predicted from a lost one is a gap" {
  var from = Sender.new(16, stream: 1), viewer = Viewer {}
  var packets = live_only(spoken(edit from, "the prime minister said that heavy rain"))
  packets.remove(1)
  expect viewer.hear(packets) == words("the") + [:lost, :gap, :gap] + words("that heavy rain")
}

test "a run of predictions costs at most seven gaps" {
  var from = Sender.new(16, stream: 1), viewer = Viewer {}
  packets = live_only(spoken(edit from, "still ".repeat(21)))
  events = viewer.hear(packets[1..])
  expect events == [Event.lost] + List.filled(7, Event.gap) + words("still ".repeat(13))
}

test "a lost word is reported by the next packet, even if nothing more is said" {
  var from = Sender.new(16, stream: 1), to = Receiver.new()
  _ = spoken(edit from, "Goodnight.")
  expect to.receive(from.next_packet())
    == [:lost, :repair(Repair { removed: 1, added: [:word("Goodnight.")] })]
  expect to.receive(from.next_packet()) == []
}

test "losing a packet with no live text costs nothing" {
  var from = Sender.new(16, stream: 1), viewer = Viewer {}
  _ = viewer.hear(spoken(edit from, "the prime"))
  _ = from.next_packet()
  expect viewer.hear(spoken(edit from, "minister")) == words("minister")
}

test "an outage is noticed, even if its length is a round number" {
  var from = Sender.new(16, stream: 1), viewer = Viewer {}
  _ = viewer.hear(spoken(edit from, "the heavy"))
  _ = burst(edit from, "prime ".repeat(each(128, 256, 16_384, 65_536)))
  expect viewer.hear(spoken(edit from, "minister")) == [:lost, :gap]
}

test "no part of a long word is shown if one of its pieces was lost" {
  var from = Sender.new(9, stream: 1), viewer = Viewer {}
  var packets = burst(edit from, "pneumonoultramicroscopicsilicovolcano")
  expect packets.size == 4
  missing = each(0..4)
  packets.remove(missing)
  packets.push(from.next_packet())
  expect viewer.hear(packets) == if missing == 3 { [:lost] } else { [:lost, :gap] }
}

test "a receiver follows a sender that has started again with the same stream number" {
  var first = Sender.new(16, stream: 1), second = Sender.new(16, stream: 1), viewer = Viewer {}
  _ = viewer.hear(spoken(edit first, "the heavy"))
  expect viewer.hear(spoken(edit second, "a prime minister"))
    == [Event.lost] + words("a prime minister")
}

test "a new sender's names aren't mistaken for the old one's" {
  var first = Sender.new(16, stream: 1), second = Sender.new(16, stream: 1), viewer = Viewer {}
  _ = viewer.hear(spoken(edit first, "Okafor is here"))
  expect viewer.hear(spoken(edit second, "Lindqvist Lindqvist")[1..]) == [:lost, :gap]
}

test "a name whose definition was lost is a gap, and the other names are kept" {
  var from = Sender.new(16, stream: 1), viewer = Viewer {}
  var packets = live_only(spoken(edit from, "Okafor to Lindqvist to Okafor to Lindqvist"))
  packets.remove(2)
  expect viewer.hear(packets)
    == words("Okafor to") + [Event.lost] + words("to Okafor to") + [Event.gap]
}

test "a slot's old name is never shown for its new one" {
  var from = Sender.new(16, stream: 1), viewer = Viewer {}
  _ = viewer.hear(spoken(edit from, "Okafor " + "the ".repeat(255)))
  packets = spoken(edit from, "Lindqvist Lindqvist")
  expect packets[1][3] == 0x28  // This is the slot that Okafor had.
  expect viewer.hear([packets[1]]) == [:lost, :gap]
}

test "refreshes leave live text just as it would be without them" {
  var refreshing = Sender.new(13, stream: 1), busy = Sender.new(13, stream: 1)
  for word in "Okafor passes to Lindqvist, and Lindqvist's shot beats Tanaka!".words() {
    for _ in 0..5 { _ = refreshing.next_packet() }
    expect live_only(burst(edit refreshing, word)) == live_only(burst(edit busy, word))
  }
}

test "nothing is repeated while live text is waiting" {
  var from = Sender.new(16, stream: 1)
  from.say("Al")
  from.say("pneumonoultramicroscopic")
  expect wire.parse(from.next_packet()).refreshes == []
  expect from.has_live_text()
}

// No sender makes these packets. If the name were kept, each one-byte mention would copy all of it.
test "a name of over 255 bytes isn't kept, however it arrives" {
  size = each(255, 256, 1000)
  name = "a".repeat(size)
  definition = each(
    wire.encode(:word(Style {}, :new_name(0, copy name.bytes))),
    refresh_of(:whole(9), name),
    refresh_of(:beginning(9), name) + refresh_of(:ending(255), ""),
    refresh_of(:beginning(9), name[..200]) + refresh_of(:ending(200), name[200..]),
    refresh_of(:beginning(9), "") + refresh_of(:middle(0), name) + refresh_of(:ending(0), name),
  )

  var to = Receiver.new()
  _ = to.receive(wire.header(1, 0) + definition)
  events = to.receive(wire.header(1, 1) + wire.encode(:word(Style {}, :name(0))))
  expect events.last() == if size == 255 { Event.word(name) } else { Event.gap }
}

fn refresh_of(portion: Portion, text: [u8]) -> List<u8> {
  wire.encode_refresh(Refresh { slot: 0, portion, text })
}
