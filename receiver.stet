// Turns packets back into the captioner's updates.
import ./decoder { Decoder, Event }
import ./history { History }
import ./replay
import ./transcript
import ./truth
import ./wire { Damaged, Packet, Record, StreamNumber }

pub type Receiver {
  // The stream of the last packet that was read, and wasn't blank. The decoder knows no other.
  internal readonly stream: StreamNumber? = none,
  internal readonly decoder: Decoder,
  internal readonly history: History = History(),
}
  claim @history.told.size == @decoder.number

// A receiver can start at any packet of any stream.
pub fn Receiver.new() -> Receiver { Receiver { decoder: Decoder() } }

// Returns what the packet adds to the captions. A packet that can't be read changes nothing, and
// nor does a frame of only zeros. One from another stream gives one `:lost`, and is then read as if
// the receiver had just joined. If the packet repairs a loss, that's its last event.
pub fn Receiver.receive(edit self, bytes: [u8]) -> List<Event> fails Damaged {
  claim never panics
  claim terminates
  claim if fails { identical(self, old self) }

  // A frame of zeros gives no event and changes nothing. It's only refused if it's too short.
  claim if wire.is_padded(bytes, []) {
    identical(self, old self) and if succeeds { result.is_empty() } else { bytes.size < 2 }
  } by {
    wire.zeros_are_blank(bytes)
  }

  claim if wire.parse(bytes) returns packet and packet.is_blank() {
    succeeds and result.is_empty() and identical(self, old self)
  }

  // It follows any other packet's stream, and says so if that's a change.
  claim if succeeds { wire.parse(bytes) returns _ }
  claim if wire.parse(bytes) returns packet and not packet.is_blank() {
    succeeds
      and bytes.size > 0
      and @stream == Int(bytes[0])
      and (old @stream is none or old @stream == @stream or result.first() is some(:lost))
  }

  // It gives its decoder the header, each record and each refresh, and returns each event. Only a
  // repair can follow those, and only for a receiver that has missed something.
  claim if wire.parse(bytes) returns packet and not packet.is_blank() {
    is_change = (old self).is_change(packet.stream)
    replayed = if is_change {
      replay.change_to(packet)
    } else {
      replay.packet(old @decoder, packet)
    }

    has_missed = is_change or packet.number != old @decoder.number or (old @history).size() > 0
    succeeds
      and replayed is some(live)
      and (has_missed or @history.size() == 0)
      and if result.last() is some(:repair(repair)) {
        has_missed and not packet.repeats.is_empty() and result == live.events + [:repair(repair)]
      } else {
        identical(live.decoder, @decoder) and result == live.events
      }
  }

  // It knows what its events do to the screen. A repair's words and gaps are the end of that.
  claim if succeeds {
    @history.screen() == transcript.after_all((old @history).screen(), result)
  }

  claim if succeeds and result.last() is some(:repair(repair)) { repair.ends(@history.screen()) }

  // A change of stream or a new start closes the screen so far.
  claim if wire.parse(bytes) returns packet and not packet.is_blank() {
    @history.earlier
      == if (old self).is_new_start(packet) {
        transcript.after((old @history).screen(), :lost)
      } else {
        old @history.earlier
      }
  }

  claim @history.size() <= 16 or identical(self, old self)

  // If it was right about a stream, it still is after that stream's next packet.
  claim if wire.parse(bytes) returns packet and not packet.is_blank() {
    every sent: [Record] {
      if (old self).is_ready_for(packet, sent) { @agrees_with(sent) }
    }
  }

  claim if wire.parse(bytes) returns packet and not packet.is_blank() {
    @decoder.number == packet.number + packet.records.size
      and ((old self).is_new_start(packet)
        or history.keeps_all_shown(old @history.told, @history.told))
  }

  packet = wire.parse(bytes)
  if packet.is_blank() { return [] }

  spec screen = @history.screen()
  var events = List<Event>()
  if @read_header(packet) { events.push(:lost) }
  @read_records(packet.records, edit events, proof_only(screen))
  @read_refreshes(packet)
  if @history.repair(edit @decoder, packet) is some(repair) { events.push(:repair(repair)) }
  events
}

// Goes to where the packet begins, and returns whether that's a loss.
fn Receiver.read_header(edit self, packet: Packet) -> Bool {
  spec start = if (old self).is_change(packet.stream) { Decoder() } else { old @decoder }
  spec screen = (old @history).screen()

  claim never panics
  claim result == ((old self).is_change(packet.stream) or packet.number != old @decoder.number)
  claim @stream == packet.stream and identical(@decoder, replay.header(start, packet.number))
  claim if result {
    @history.screen() == transcript.after(screen, :lost)
  } else {
    identical(@history, old @history)
  }

  claim @history.earlier
    == if (old self).is_new_start(packet) { @history.screen() } else { old @history.earlier }

  claim (old self).is_new_start(packet) or (old @history.told).is_prefix_of(@history.told)
  claim every sent: [Record] {
    if (old self).is_ready_for(packet, sent) { @agrees_with(sent) }
  } by {
    truth.starts_true(sent)
    truth.read_header(sent, start, packet.number)
  }

  is_change = @is_change(packet.stream)
  is_loss = is_change or packet.number != @decoder.number
  if @is_new_start(packet) {
    @history.start_again(proof_only(packet.number))
  } else if is_loss {
    @history.miss(@decoder, packet.number)
  }

  @stream = packet.stream
  if is_change { @decoder = Decoder() }
  if packet.number != @decoder.number { @decoder.skip_to(packet.number) }
  is_loss
}

// Adds each record's event to those that the packet has given so far, which began at that `screen`.
fn Receiver.read_records(
  edit self,
  records: [Record],
  edit events: List<Event>,
  screen: ProofOnly<List<transcript.Item>>,
) {
  proved require @decoder.number < wire.number_limit
  proved require @history.screen() == transcript.after_all(screen, events)
  claim never panics
  claim replay.records(old @decoder, records) is some(live)
    and identical(live.decoder, @decoder)
    and events == old events + live.events
  claim @history.screen() == transcript.after_all(screen, events)
  claim @stream == old @stream and @history.earlier == old @history.earlier
  claim if (old @history).size() == 0 { @history.size() == 0 }
  claim (old @history.told).is_prefix_of(@history.told)
  claim every sent: [Record] {
    if (old self).can_read(records, sent) { @agrees_with(sent) }
  }

  for at, record in records {
    invariant replay.records(old @decoder, records[..at]) is some(live)
      and identical(live.decoder, @decoder)
      and events == old events + live.events
    invariant every sent: [Record] {
      if (old self).can_read(records, sent) { @agrees_with(sent) }
    }

    spec before = @decoder
    event = @decoder.apply(record)
    prove every sent: [Record] {
      if (old self).can_read(records, sent) {
        truth.is_true_decoder(sent, @decoder) and truth.is_true_event(sent, before.number, event)
      }
    } by {
      truth.read_record(sent, before)
    }

    @history.hear(record, event)
    if take event is some(shown) { events.push(shown) }
  }
}

fn Receiver.read_refreshes(edit self, packet: Packet) {
  claim never panics
  claim replay.refreshes(old @decoder, packet.refreshes) is some(end) and identical(end, @decoder)
  claim @stream == old @stream and identical(@history, old @history)
  claim every sent: [Record] {
    if truth.is_latest(sent, packet)
        and @decoder.number == sent.size
        and (old self).agrees_with(sent) {
      @agrees_with(sent)
    }
  } by {
    truth.read_refreshes(sent, old @decoder, packet)
  }

  for refresh in packet.refreshes { @decoder.refresh(refresh) }
}

// A lower count can only come from a new sender that has the old one's stream number.
fn Receiver.is_new_start(self, packet: Packet) -> Bool {
  @is_change(packet.stream) or packet.number < @decoder.number
}

fn Receiver.is_change(self, stream: StreamNumber) -> Bool {
  @stream is some(followed) and followed != stream
}

// Whether all that it believes and has shown of its stream is true of these records.
internal spec fn Receiver.agrees_with(self, sent: [Record]) -> Bool {
  @history.agrees_with(sent) and truth.is_true_decoder(sent, @decoder)
}

// Whether the packet is the latest of a stream that's new to it, or that it's right about so far.
internal spec fn Receiver.is_ready_for(self, packet: Packet, sent: [Record]) -> Bool {
  truth.is_latest(sent, packet)
    and (@is_change(packet.stream) or (@agrees_with(sent) and @decoder.number <= packet.number))
}

spec fn Receiver.can_read(self, records: [Record], sent: [Record]) -> Bool {
  replay.is_stream(sent) and @agrees_with(sent) and truth.has_run(sent, @decoder.number, records)
}
