// Sends the words, and returns the packets that carry them.
fn packets_for(edit from: Sender, text: Str) -> List<List<u8>> {
  for word in text.words() { from.say(word) }
  var packets = List<List<u8>>()
  while from.has_live_text() { packets.push(from.next_packet()) }
  packets
}

fn events_of(edit to: Receiver, packets: [List<u8>]) -> List<Event> {
  packets.flat_map(packet => to.receive(packet))
}

fn words(text: Str) -> List<Event> { text.words().map(word => Event.word(word)) }

test "a word is in the very next packet, and so is a correction" {
  var from = Sender.new(16), to = Receiver.new()
  for word in "Good evening from Ljubljana.".words() {
    from.say(word)
    expect to.receive(from.next_packet()) == [:word(word)]
  }

  from.take_back()
  from.say("Zagreb.")
  expect to.receive(from.next_packet()) == [:take_back, :word("Zagreb.")]
  expect to.receive(from.next_packet()) == []
}

test "a burst of words fills each packet before it starts the next" {
  var from = Sender.new(8)
  expect packets_for(edit from, "the ".repeat(16)).map(packet => packet.size) == [8, 8, 3]
}

test "only a word that was said can be taken back" {
  var from = Sender.new(8)
  expect from.take_back() fails NothingToTakeBack {}
  expect not from.has_live_text()
  from.say("one")
  from.take_back()
  expect from.take_back() fails NothingToTakeBack {}
}

test "any text can be a word, at any packet size" {
  word = each("", " ", "a b\n", "\0", "McDonald's", "東京都", "👩‍🚀!", "Llanfair".repeat(200))
  var from = Sender.new(each(8, 9, 16, 1500)), to = Receiver.new()
  from.say(word)
  expect events_of(edit to, packets_for(edit from, "")) == [:word(word)]
}

test "a packet that can't be read changes nothing" {
  var from = Sender.new(16), to = Receiver.new()
  packets = packets_for(edit from, "heavy rain")
  expect to.receive(packets[0] + [0x07]) fails Damaged { offset: 4 }
  expect events_of(edit to, packets) == words("heavy rain")
}
