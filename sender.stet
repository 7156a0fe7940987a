// Puts the captioner's updates into packets.
import ./decoder { Decoder, Event }
import ./encoder { Encoder, PacketSize }
import ./replay { Reading }
import ./rotation { Rotation }
import ./spare { Spare }
import ./truth
import ./wire { Packet, Record, StreamNumber }

part proofs/sender

// A viewer may have tuned in during a pause, and so lack the word before it. After one of this many
// packets, the next word isn't predicted.
const long_pause = 50

// How many packets in a row have had no live text, up to `long_pause`.
type Pause { length: Size = 0 }

fn Pause.count_packet(edit self, is_pause: Bool) {
  @length = if is_pause { min(@length + 1, long_pause) } else { 0 }
}

fn Pause.is_long(self) -> Bool { @length == long_pause }

pub type Sender {
  internal readonly stream: StreamNumber,
  encoder: Encoder,
  // The bytes of each record that isn't in a packet yet, oldest first.
  waiting: Deque<List<u8>> = Deque(),
  spare: Spare = Spare(),
  pause: Pause = Pause {},
  // How many words have been said and not taken back.
  word_count: Size = 0,
  // What was in the latest packet.
  internal readonly latest: ProofOnly<Packet> =
    proof_only(Packet { stream: 0, number: 0, records: [], refreshes: [] }),
}
  // No record can be stuck in the queue for being too large.
  claim @waiting.size <= @encoder.decoder.number
  claim can_be_sent(@waiting.items(), @encoder.decoder.number - @waiting.size, @encoder.packet_size)
  // The queue has the bytes of just the latest records.
  claim @encoder.records.size == @encoder.decoder.number
  claim encodes(@waiting.items(), @encoder.records, @encoder.records.size - @waiting.size)
  claim @spare.repeater.sent == @encoder.records[..@encoder.records.size - @waiting.size]
  claim @word_count
    == @encoder.events.count(event => event is :word(_))
      - @encoder.events.count(event => event is :take_back)

pub data NothingToTakeBack {}

NothingToTakeBack is Shown {
  fn text(self) -> Text { "there's no word to take back" }
}

// Starts a stream whose packets have at most this many bytes. Its number is all that a receiver has
// to tell it from other streams, so a restart and a standby each need a different one.
pub fn Sender.new(packet_size: PacketSize, stream: StreamNumber) -> Sender {
  Sender { stream, encoder: Encoder(packet_size) }
}

// Codes a word, with any capitals and punctuation, for the next packet. Any text can be a word.
pub fn Sender.say(edit self, word: Str) {
  claim terminates

  // The word is queued before this returns, behind what was there.
  claim encoder.adds_word(old @encoder.events, @encoder.events, word)
  claim identical(@aired(), (old self).aired())
  claim @waiting.size > old @waiting.size and (old @waiting.items()).is_prefix_of(@waiting.items())
  claim @waiting.size - old @waiting.size == @encoder.records.size - old @encoder.records.size
  claim every i in 0..@waiting.size - old @waiting.size {
    @waiting[old @waiting.size + i] == wire.encode(@encoder.records[old @encoder.records.size + i])
  }

  ends_long_pause = @pause.is_long() and @waiting.is_empty()
  records = @encoder.word(word, may_predict: not ends_long_pause)
  for at, record in records {
    invariant @waiting.size == old @waiting.size + at
      and (old @waiting.items()).is_prefix_of(@waiting.items())
    invariant encodes(
      @waiting.items(),
      @encoder.records,
      old @encoder.records.size - old @waiting.size,
    )

    @waiting.push_back(wire.encode(record))
  }

  @word_count += 1
}

// Takes back the last word that hasn't been taken back yet.
pub fn Sender.take_back(edit self) fails NothingToTakeBack {
  claim fails == (old @word_count == 0)
  claim if fails { identical(self, old self) }
  claim identical(@aired(), (old self).aired())

  // The correction is queued before this returns, behind what was there.
  claim if succeeds {
    @encoder.events == old @encoder.events + [:take_back]
      and @encoder.records == old @encoder.records + [:take_back]
      and @waiting.items() == old @waiting.items() + [wire.encode(:take_back)]
  }

  if @word_count == 0 { fail NothingToTakeBack {} }
  @waiting.push_back(wire.encode(@encoder.take_back()))
  @word_count -= 1
}

// Forgets every name, so that the next story has the whole table. Viewers are shown nothing. For up
// to 2,040 records, each mention of a name then takes three bytes and not one.
pub fn Sender.new_story(edit self) {
  claim never panics
  claim @encoder.has_room_for(32) and not @encoder.names().has_any(@encoder.decoder.number)

  // Nothing is queued or dropped, and the same words can still be taken back.
  claim @updates() == (old self).updates() and identical(@aired(), (old self).aired())
  claim @waiting.items() == old @waiting.items() and @word_count == old @word_count

  @encoder.new_story()
}

// Whether some live text isn't in a packet yet.
pub fn Sender.has_live_text(self) -> Bool { not @waiting.is_empty() }

// How many bytes of live text aren't in a packet yet. If this keeps growing, the channel is too
// slow.
pub fn Sender.backlog(self) -> Int {
  var total = 0
  for record in @waiting { total += record.size }
  total
}

// Returns what to send now. Call it whenever the channel can take a packet. The packet may be
// padded with zeros. Even one with no records is worth sending, since it repairs what was lost.
pub fn Sender.next_packet(edit self) -> List<u8> {
  spec queued = old @waiting.items()
  spec header = wire.header(old @stream, old @encoder.decoder.number - queued.size)

  claim never panics except [Encoder.number, Rotation.add_credit]
  claim terminates
  claim result.size <= @encoder.packet_size

  // The packet takes a receiver that has missed nothing from the last one's end to its own.
  claim result == wire.packet_bytes(@latest) and @latest.stream == @stream
  claim (old self).aired() is some(before)
    and replay.can_follow(before.decoder, @latest)
    and replay.records(before.decoder, @latest.records) is some(live)
    and replay.gives(@aired(), live.decoder, before.events + live.events)
  claim @aired() is some(after)
    and after.events.is_prefix_of(@updates())
    and (@has_live_text() or after.events == @updates())

  claim @sent() == (old self).sent() + @latest.records and truth.is_latest(@sent(), @latest)

  // The packet takes the oldest live text, and the rest stays in the queue.
  claim @waiting.size <= queued.size and @waiting.items() == queued[queued.size - @waiting.size..]

  // Live text only stays behind if other live text has taken its room.
  claim if @waiting.size > 0 {
    @waiting.size < queued.size
      and result == header + joined(queued[..queued.size - @waiting.size])
      and result.size + @waiting[0].size > @encoder.packet_size
  }

  // That text comes first, and all that follows it is true refreshes of the table and true repeats.
  claim result
    == header
      + joined(queued[..queued.size - @waiting.size])
      + @latest.refreshes.flat_map(wire.refresh_bytes)
      + @latest.repeats.flat_map(wire.repeat_bytes)
  claim every refresh in @latest.refreshes {
    @encoder.names().confirms(refresh, @encoder.decoder.number)
  }

  claim every repeat in @latest.repeats { repeat.is_copy_from((old self).sent()) }
  claim if @waiting.size > 0 { @latest.refreshes.is_empty() and @latest.repeats.is_empty() }

  // If there's a name to repeat, four spare bytes are never wasted.
  claim if @waiting.size == 0 and @encoder.names().has_any(@encoder.decoder.number) {
    @latest.refreshes.size > 0 or @encoder.packet_size - result.size < 4
  }

  // Refreshes and repeats have no effect on how later words are coded.
  claim identical(@encoder, old @encoder)

  number = @encoder.number() - @waiting.size
  var packet = wire.header(@stream, number)
  live = move_oldest(edit @waiting, edit packet, @encoder.packet_size)
  is_pause = live.is_empty()
  @pause.count_packet(is_pause)

  // The encoder's table is the one after the last record, so it can only be sent once they all are.
  // And a repeat could show a word whose correction is still waiting.
  if @waiting.is_empty() {
    @spare.fill(edit packet, @encoder.packet_size, @encoder.names(), @encoder.number(), is_pause)
  }

  spec records = @encoder.records[number..number + live.size]
  @spare.remember(live, proof_only(records))
  @latest = proof_only(@packet_with(number, records))
  proof {
    joins_records(@encoder, number, queued[..queued.size - @waiting.size])
    splits_at(@encoder, number, @sent_count())
  }

  packet
}

// Moves records from the queue to the packet until the next doesn't fit, and returns them.
fn move_oldest(
  edit waiting: Deque<List<u8>>,
  edit packet: List<u8>,
  limit: Size,
) -> List<List<u8>> {
  spec queued = old waiting.items()

  proved require packet.size <= limit
  claim never panics
  claim terminates
  claim waiting.size <= queued.size and waiting.items() == queued[queued.size - waiting.size..]
  claim result == queued[..queued.size - waiting.size]
  claim packet == old packet + joined(result) and packet.size <= limit
  claim if waiting.size > 0 { packet.size + waiting[0].size > limit }

  var moved = List<List<u8>>()
  while waiting.first() is some(record) and record.size <= limit - packet.size {
    invariant packet == old packet + joined(queued[..queued.size - waiting.size])
    invariant moved == queued[..queued.size - waiting.size]

    packet.extend(record)
    if waiting.pop_front() is some(bytes) { moved.push(bytes) }
  }

  moved
}

// All that's in the packet that has just been made, given its live text.
spec fn Sender.packet_with(self, number: wire.Number, records: List<Record>) -> Packet {
  live = Packet { stream: @stream, number, records, refreshes: [] }
  if @has_live_text() { return live }
  Packet { ..live, refreshes: @spare.rotation.latest, repeats: @spare.repeater.latest }
}

internal spec fn Sender.packet_size(self) -> PacketSize { @encoder.packet_size }

// Every word and correction so far.
internal spec fn Sender.updates(self) -> [Event] { @encoder.events }

// What the packets so far have told a receiver that had them all.
internal spec fn Sender.aired(self) -> Reading? { replay.records(Decoder(), @sent()) }

// Every record that has been in a packet.
internal spec fn Sender.sent(self) -> [Record] { @encoder.records[..@sent_count()] }

spec fn Sender.sent_count(self) -> Int { @encoder.records.size - @waiting.size }

spec fn joined(records: [List<u8>]) -> [u8] { records.flat_map(record => record) }

// Whether each record fits in a packet of its own, if the first has this number.
spec fn can_be_sent(records: [List<u8>], first: Int, packet_size: Int) -> Bool {
  every i, record in records { wire.header_size(first + i) + record.size <= packet_size }
}

// Whether the queue has the bytes of the stream's records, if its first has this number.
spec fn encodes(queue: [List<u8>], stream: [Record], first: Int) -> Bool {
  every i, bytes in queue {
    stream.get(first + i) is some(record) and bytes == wire.record_bytes(record)
  }
}
