// Turns packets back into the captioner's updates.
import ./decoder { Decoder, Event }
import ./wire { Damaged }

pub type Receiver { decoder: Decoder }

// A receiver can start at any packet of a stream.
pub fn Receiver.new() -> Receiver { Receiver { decoder: Decoder() } }

// Returns what the packet adds to the captions. A packet that can't be read changes nothing.
pub fn Receiver.receive(edit self, bytes: [u8]) -> List<Event> fails Damaged {
  claim never panics
  claim terminates
  claim if fails { identical(self, old self) }

  packet = wire.parse(bytes)
  var events = List<Event>()
  if packet.number != @decoder.number {
    @decoder.skip_to(packet.number)
    events.push(:lost)
  }

  for record in packet.records {
    if @decoder.apply(record) is some(event) { events.push(event) }
  }

  for refresh in packet.refreshes { @decoder.refresh(refresh) }
  events
}
