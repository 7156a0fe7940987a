// Puts the captioner's updates into packets.
import ./encoder { Encoder, PacketSize }
import ./rotation { Rotation }
import ./wire

pub type Sender {
  encoder: Encoder,
  // The bytes of each record that isn't in a packet yet, oldest first.
  waiting: Deque<List<u8>> = Deque(),
  rotation: Rotation = Rotation(),
  // How many words have been said and not taken back.
  word_count: Size = 0,
}

pub data NothingToTakeBack {}

NothingToTakeBack is Shown {
  fn text(self) -> Text { "there's no word to take back" }
}

// Starts a stream whose packets have at most this many bytes.
pub fn Sender.new(packet_size: PacketSize) -> Sender { Sender { encoder: Encoder(packet_size) } }

// Codes a word, with any capitals and punctuation, for the next packet. Any text can be a word.
pub fn Sender.say(edit self, word: Str) {
  for record in @encoder.word(word) { @waiting.push_back(wire.encode(record)) }
  @word_count += 1
}

// Takes back the last word that hasn't been taken back yet.
pub fn Sender.take_back(edit self) fails NothingToTakeBack {
  if @word_count == 0 { fail NothingToTakeBack {} }
  @waiting.push_back(wire.encode(@encoder.take_back()))
  @word_count -= 1
}

// Whether some live text isn't in a packet yet.
pub fn Sender.has_live_text(self) -> Bool { not @waiting.is_empty() }

// How many bytes of live text aren't in a packet yet. If this keeps growing, the channel is too
// slow.
pub fn Sender.backlog(self) -> Int {
  var total = 0
  for record in @waiting { total += record.size }
  total
}

// Returns what to send now. Call it whenever the channel can take a packet. The packet may be
// padded with zeros. Even one with no records is worth sending, since it shows what was lost.
pub fn Sender.next_packet(edit self) -> List<u8> {
  var packet = wire.header(@encoder.number() - @waiting.size)
  while @waiting.first() is some(record) and record.size <= @encoder.packet_size - packet.size {
    packet.extend(record)
    @waiting.pop_front()
  }

  // The encoder's table is the one after the last record, so it can only be sent once they all are.
  if @waiting.is_empty() {
    spare = @encoder.packet_size - packet.size
    packet.extend(@rotation.fill(@encoder.decoder.names, @encoder.number(), spare))
  }

  packet
}
