// Live text, on a channel that loses nothing. The files in tests/ have a subject each.
import ./tests/helpers { Viewer, burst, drain, live_only, words }

test "a word is in the very next packet, and so is a correction" {
  var from = Sender.new(16, stream: 1), to = Receiver.new()
  for word in "Good evening from Ljubljana.".words() {
    from.say(word)
    expect to.receive(from.next_packet()) == [:word(word)]
  }

  from.take_back()
  from.say("Zagreb.")
  expect to.receive(from.next_packet()) == [:take_back, :word("Zagreb.")]
  expect to.receive(from.next_packet()) == []
}

test "each packet spends one byte on its stream, even if it has no text" (stream: StreamNumber) {
  var from = Sender.new(9, stream)
  expect from.next_packet() == [u8(stream), 0]
  from.say("the")
  from.take_back()
  expect from.next_packet() == [u8(stream), 0, 0xa8, 0x01]
  expect from.next_packet() == [u8(stream), 2, 0x10, 0x11, 0xa8, 0x01]
}

test "a burst of words fills each packet before it starts the next" {
  var from = Sender.new(9, stream: 1)
  expect live_only(burst(edit from, "the ".repeat(16))).map(packet => packet.size) == [9, 9, 4]
}

test "the backlog counts the bytes that aren't in a packet yet" {
  var from = Sender.new(9, stream: 1)
  for _ in 0..5 { from.say("The") }
  expect from.backlog() == 10
  _ = from.next_packet()
  expect from.backlog() == 4
}

test "only a word that was said can be taken back" {
  var from = Sender.new(9, stream: 1)
  expect from.take_back() fails NothingToTakeBack {}
  expect not from.has_live_text()
  from.say("one")
  from.take_back()
  expect from.take_back() fails NothingToTakeBack {}
}

test "any text can be a word, at any packet size" {
  word = each("", " ", "a b\n", "\0", "McDonald's", "東京都", "👩‍🚀!", "Llanfair".repeat(200))
  var from = Sender.new(each(9, 10, 16, 1500), stream: 1), viewer = Viewer {}
  from.say(word)
  expect viewer.hear(drain(edit from)) == [:word(word)]
}

test "a packet that can't be read changes nothing" {
  var from = Sender.new(16, stream: 1), viewer = Viewer {}
  packets = burst(edit from, "heavy rain")
  expect viewer.receiver.receive(packets[0] + [0x07]) fails Damaged { offset: 5 }
  expect viewer.hear(packets) == words("heavy rain")
}

test "refreshes leave live text just as it would be without them" {
  var refreshing = Sender.new(13, stream: 1), busy = Sender.new(13, stream: 1)
  for word in "Okafor passes to Lindqvist, and Lindqvist's shot beats Tanaka!".words() {
    for _ in 0..5 { _ = refreshing.next_packet() }
    expect live_only(burst(edit refreshing, word)) == live_only(burst(edit busy, word))
  }
}

test "nothing is repeated while live text is waiting" {
  var from = Sender.new(16, stream: 1)
  from.say("Al")
  from.say("pneumonoultramicroscopic")
  expect wire.parse(from.next_packet()).refreshes == []
  expect from.has_live_text()
}
