// Turns packets back into the captioner's updates.
import ./decoder { Decoder, Event }
import ./history { History }
import ./replay
import ./wire { Damaged, StreamNumber }

pub type Receiver {
  // The stream of the last packet that could be read. The decoder knows nothing of any other.
  internal readonly stream: StreamNumber? = none,
  internal readonly decoder: Decoder,
  internal readonly history: History = History(),
}

// A receiver can start at any packet of any stream.
pub fn Receiver.new() -> Receiver { Receiver { decoder: Decoder() } }

// Returns what the packet adds to the captions. A packet that can't be read changes nothing.
// One from another stream gives one `:lost`, and is then read as if the receiver had just joined.
// If the packet repairs a loss, that's its last event.
pub fn Receiver.receive(edit self, bytes: [u8]) -> List<Event> fails Damaged {
  claim never panics
  claim terminates
  claim if fails { identical(self, old self) }

  // It follows the packet's stream, and says so if that's a change.
  claim if succeeds {
    bytes.size > 0
      and @stream == Int(bytes[0])
      and (old @stream is none or old @stream == @stream or result.first() is some(:lost))
  }

  // It gives its decoder the header, each record and each refresh, and returns each event.
  claim if wire.parse(bytes) returns packet {
    replayed = if (old self).is_change(packet.stream) {
      replay.change_to(packet)
    } else {
      replay.packet(old @decoder, packet)
    }

    succeeds and replay.gives(replayed, @decoder, result)
  }

  packet = wire.parse(bytes)
  is_change = @is_change(packet.stream)
  var events = List<Event>()
  if is_change or packet.number != @decoder.number { events.push(:lost) }

  if is_change or packet.number < @decoder.number {
    @history.start_again()
  } else if packet.number > @decoder.number {
    @history.miss(@decoder, packet.number)
  }

  @stream = packet.stream
  if is_change { @decoder = Decoder() }
  if packet.number != @decoder.number { @decoder.skip_to(packet.number) }

  spec start = @decoder
  spec notice = events
  for at, record in packet.records {
    invariant replay.records(start, packet.records[..at]) is some(live)
      and identical(live.decoder, @decoder)
      and events == notice + live.events

    event = @decoder.apply(record)
    @history.hear(record, event)
    if take event is some(shown) { events.push(shown) }
  }

  spec after_records = @decoder
  for at, refresh in packet.refreshes {
    invariant replay.refreshes(after_records, packet.refreshes[..at]) is some(end)
      and identical(end, @decoder)

    @decoder.refresh(refresh)
  }

  if @history.repair(edit @decoder, packet) is some(repair) { events.push(:repair(repair)) }
  events
}

fn Receiver.is_change(self, stream: StreamNumber) -> Bool {
  @stream is some(followed) and followed != stream
}
