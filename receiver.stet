// Turns packets back into the captioner's updates.
import ./decoder { Decoder, Event }
import ./replay
import ./wire { Damaged }

pub type Receiver { internal readonly decoder: Decoder }

// A receiver can start at any packet of a stream.
pub fn Receiver.new() -> Receiver { Receiver { decoder: Decoder() } }

// Returns what the packet adds to the captions. A packet that can't be read changes nothing.
pub fn Receiver.receive(edit self, bytes: [u8]) -> List<Event> fails Damaged {
  claim never panics
  claim terminates
  claim if fails { identical(self, old self) }

  // It gives its decoder the header, each record and each refresh, and returns each event.
  claim if wire.parse(bytes) returns packet {
    succeeds and replay.gives(replay.packet(old @decoder, packet), @decoder, result)
  }

  packet = wire.parse(bytes)
  var events = List<Event>()
  if packet.number != @decoder.number {
    @decoder.skip_to(packet.number)
    events.push(:lost)
  }

  spec start = @decoder
  spec notice = events
  for at, record in packet.records {
    invariant replay.records(start, packet.records[..at]) is some(live)
      and identical(live.decoder, @decoder)
      and events == notice + live.events

    if @decoder.apply(record) is some(event) { events.push(event) }
  }

  spec after_records = @decoder
  for at, refresh in packet.refreshes {
    invariant replay.refreshes(after_records, packet.refreshes[..at]) is some(end)
      and identical(end, @decoder)

    @decoder.refresh(refresh)
  }

  events
}
